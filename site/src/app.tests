// In shift 1, the first traveler is MIRAK.
import test_tabs { css, open_tab, role }
import ./helpers { go_to, hold_up, logged, open_after, open_save }

with test_tabs

test "each sign is logged with its answer, newest first" {
  tab = open_after("Korima", ["mirik", "", "RIKA"])
  expect logged(tab) == ["3", "RIKA", "3", "2", "blank", "5", "1", "MIRIK", "1"]
}

test "the keys letter a sign, up to ten letters, and rub it out" {
  tab = open_tab("/")
  for key in ["K", "I", "M", "O", "Rub out a letter"] { tab.click(key) }
  expect tab.value("Your sign") == "KIM"
  for _ in 0..9 { tab.click("A") }
  expect tab.value("Your sign") == "KIMAAAAAAA"
}

test "pressing Enter twice doesn't hold up a blank sign" {
  tab = open_tab("/")
  tab.type("Your sign", "KIM")
  tab.press("enter")
  tab.press("enter")
  expect logged(tab) == ["1", "KIM", "4"]
  expect tab.is_visible("Letter a sign first, or choose Blank.")
}

test "a repeat or a sign with a digit is refused, and costs nothing" {
  tab = open_after("Korima", ["KIM", "kim"])
  expect tab.is_visible("You've already held that one up.")
  hold_up(tab, "R2D2")
  expect tab.is_visible("A sign takes up to 10 letters, from A to Z.")
  expect logged(tab) == ["1", "KIM", "4"] and tab.value("Your sign") == "R2D2"
}

test "the round and its name outlast a reload" {
  tab = open_after("Korima", ["MIRIK"])
  tab.reload()
  expect logged(tab) == ["1", "MIRIK", "1"]
  hold_up(tab, "MIRAK")
  expect tab.is_visible("Welcome, MIRAK!")
}

test "two tabs play the same round" {
  (first, second) = (open_tab("/"), open_tab("/"))
  second.type("Your sign", "KIM")
  hold_up(first, "KIM")
  second.click("Hold it up")
  hold_up(second, "MIRIK")
  expect logged(first) == ["2", "MIRIK", "1", "1", "KIM", "4"]
  expect logged(second) == logged(first)
}

test "a damaged save starts a fresh shift" {
  tab = open_after("Korima", ["KIM"])
  tab.store(:local, "shift", `{"number": 0}`)
  tab.reload()
  hold_up(tab, "MIRIK")
  expect logged(tab) == ["1", "MIRIK", "1"]
}

test "typing goes on the sign wherever the focus is, but not from a dialog" {
  tab = open_tab("/")
  tab.click("How to play")
  tab.press("a")
  tab.click("Got it")
  tab.press("control+r")
  for key in ["k", "i", "m"] { tab.press(key) }
  tab.press("enter")
  expect logged(tab) == ["1", "KIM", "4"]
}

test "Backspace doesn't start a blank sign, or rub out a letter from a dialog" {
  tab = open_tab("/")
  tab.press("backspace")
  expect tab.is_visible("Hold it up") and not tab.is_focused("Your sign")
  tab.click("MIRIK")
  tab.click("How to play")
  tab.press("backspace")
  expect tab.value(css("#sign")) == "MIRIK"
}

test "the examples in the help have the answers that their words explain" {
  tab = open_tab("/")
  tab.click("How to play")
  expect tab.texts(css(".help figcaption b"))
    == ["“2 edits.”", "“6 edits.”", "“5 edits.”", "“4 edits.”"]
}

test "every flight fits a phone, in play and at its end" {
  set_time_limit(120s)
  tab = open_tab("/")
  tab.resize(360, 740)
  for origin in ["Korima", "Tomeka", "Heviron", "Vasiro"] {
    go_to(tab, origin)
    hold_up(tab, "WWWWWWWWWW")
    tab.type("Your sign", "MMMMMMMMMM")
    expect not tab.overflows_horizontally(css("html"))
    expect not tab.overflows_horizontally(css(".sign-log"))
  }

  for name in ["VIRIV", "ALOS", "RAVOS"] { hold_up(tab, name) }
  expect tab.is_visible("What they were counting") and not tab.overflows_horizontally(css("html"))
}

test "random clicking and typing never breaks the page" {
  set_time_limit(120s)
  open_tab("/").run_random_steps(80)
}

test "a long run of signs goes on to a second page of the log" {
  set_time_limit(120s)
  tab = open_tab("/")
  for letter in "ABCDEFGHIJKLMNOPQRSTUVWXYZ".chars { hold_up(tab, "{letter}") }
  expect logged(tab)[..3] == ["26", "Z", "5"]
  tab.click("Next page")
  expect logged(tab) == ["1", "A", "4"]
}

test "the game goes on when the browser can't save it" {
  tab = open_tab("/")
  tab.set_storage_full(true)
  for sign in ["KIM", "MIRIK"] { hold_up(tab, sign) }
  expect logged(tab) == ["2", "MIRIK", "1", "1", "KIM", "4"]
}

test "a shift that's started while the browser can't save is played, and is saved once it can be" {
  tab = open_after("Korima", ["MIRAK"])
  tab.set_storage_full(true)
  tab.click("Shift 1 · ★ 3")
  tab.click("Start that shift")
  tab.click("Clear it and start shift 2")
  hold_up(tab, "A")
  tab.set_storage_full(false)
  hold_up(tab, "")
  tab.reload()
  expect tab.is_visible("Shift 2 · ★ 0")
  expect logged(tab) == ["2", "blank", "3", "1", "A", "3"]
}

const unreadable_notice = "Your saved shift couldn't be read, so this is a fresh one."

test "the player is told when their shift can't be read, until they play on" {
  tab = open_tab("/")
  expect not tab.is_visible(unreadable_notice)
  tab.store(:local, "shift", `{"number":7,"log":[{"flight":"dawn","move":"undo"}]}`)
  tab.reload()
  expect tab.is_visible(unreadable_notice)
  hold_up(tab, "KIM")
  expect not tab.is_visible(unreadable_notice)
}

test "they're told so too when a link starts the fresh shift" {
  tab = open_save("damaged", address: "/?shift=7")
  expect tab.is_visible("Shift 7 · ★ 0") and tab.is_visible(unreadable_notice)
  expect tab.stored(:local, "shift.unread") == "damaged"
  hold_up(tab, "KIM")
  expect not tab.is_visible(unreadable_notice)
}

test "a save that's cut short or has lost a character is either loaded or reported" {
  set_time_limit(120s)
  whole = `{"number":17,"log":[{"flight":"dusk","move":{"hold_up":"HELIO"}}]}`
  at = each(0..whole.size)
  tab = open_save("{whole[..at]}{each("", whole[at + 1..])}")
  is_loaded = logged(tab).size > 0
  expect is_loaded != tab.is_visible(unreadable_notice)
}

test "whatever is typed in a field, the page either takes it or says why not" {
  set_time_limit(120s)
  typed = each("", " ", "0", "7", "-7", "1.5", "999999", "999,999", "1000000", "kim", "k m", "Zoë")
  tab = open_tab("/")
  if each(false, true) { tab.click("Shift 1 · ★ 0") }
  field = if tab.count(css("dialog")) > 0 { css("dialog input") } else { "Your sign" }
  tab.type(field, typed)
  tab.press("enter")
  is_taken = tab.stored(:local, "shift") is not none
  expect is_taken != tab.texts(role(:alert)).any(reason => not reason.is_empty())
}
