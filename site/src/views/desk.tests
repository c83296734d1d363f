import test_tabs { BrowserTab, css, open_tab }
import ../helpers { go_to, hold_up, letter_sign, line, logged, open_after }
import ./words { sign_in_words }

with test_tabs

const tells_nothing = "This sign would tell nothing."

fn forecast_for(tab: BrowserTab, sign: Str) -> Text {
  letter_sign(tab, sign)
  line(tab, ".forecast")
}

test "on a sealed flight, a sign's worst case counts spellings" {
  tab = open_after("Tomeka", [])
  expect line(tab, ".forecast") == ""
  expect forecast_for(tab, "") == "At worst, it leaves 648 spellings."
  expect forecast_for(tab, "NOKON") == "At worst, it leaves 338 spellings."
  expect forecast_for(tab, "XXXXX") == tells_nothing
}

test "on an open flight, a sign's worst case counts listed names" {
  tab = open_after("Selvadi", [])
  expect forecast_for(tab, "RESAD") == "At worst, it leaves 16 names."
  expect forecast_for(tab, "XXXXXX") == tells_nothing
}

test "a sign that would tell nothing still counts, and one that would be refused has no worst case" {
  tab = open_after("Tomeka", ["", "OOOOO"])
  expect forecast_for(tab, "AAAAA") == tells_nothing
  tab.press("enter")
  expect line(tab, ".tally b, .total") == "3 signs 24 spellings fit"

  for sign in ["KKKKK", "MMMMM"] { hold_up(tab, sign) }
  expect forecast_for(tab, "KOMO") == "At worst, it leaves 3 spellings."
  expect forecast_for(tab, "KM") == "At worst, it leaves 2 spellings."
  expect forecast_for(tab, "OOOOO") == "" and tab.is_visible("You've already held that one up.")
  expect forecast_for(tab, "R2") == ""
  expect tab.is_visible("A sign takes up to 10 letters, from A to Z.")
}

test "a repeat has no worst case on an open list either" {
  tab = open_after("Korima", ["KIM"])
  expect forecast_for(tab, "KIM") == "" and not tab.has_text(css("body"), "At worst")
}

test "a repeat has no worst case on a sealed flight, but still gets its verdict" {
  tab = open_after("Tomeka", ["TOKO"])
  expect forecast_for(tab, "TOKO") == "" and tab.is_visible("You've already held that one up.")
  expect line(tab, ".verdict") == "TOKO would have said 0 to TOKO, not 1."
}

test "the last spelling rules nothing out, but is worth holding up" {
  tab = open_after("Tomeka", ["TOKO", "NOKO"])
  expect forecast_for(tab, "MOKO") == "At worst, it leaves 1 spelling."
  expect forecast_for(tab, "KOMO") == tells_nothing
}

test "with three travelers, the worst case is the most for any one who's still waiting" {
  tab = open_after("Vasiro", ["", "AAAAAA", "IIIIII", "LLLLLL", "RRRRRR", "SSSSSS", "VA"])
  expect forecast_for(tab, "VVVVVV") == "At worst, it leaves 6 spellings for one traveler."
  expect forecast_for(tab, "ALOS") == "At worst, it leaves 5 spellings for one traveler."
  hold_up(tab, "VIRIV")
  expect forecast_for(tab, "ALOS") == "At worst, it leaves 3 spellings for one traveler."
}

test "after a blank, no tile that can be pressed would tell nothing" {
  tab = open_after(each("Tomeka", "Vasiro"), [""])
  while tab.texts(css(".notes:last-of-type .tile:enabled b")).first() is some(letter) {
    tab.click(css(".notes:last-of-type .tile b", text: letter))
    expect line(tab, ".forecast").starts_with("At worst")
    tab.press("enter")
  }

  expect tab.count(css(".notes:last-of-type .tile:disabled")) == 7
}

test "the keys letter a sign, up to ten letters, and rub it out" {
  tab = open_tab("/")
  for key in ["K", "I", "M", "O", "Rub out a letter"] { tab.click(key) }
  expect tab.value("Your sign") == "KIM"
  for _ in 0..9 { tab.click("A") }
  expect tab.value("Your sign") == "KIMAAAAAAA"
}

test "pressing Enter twice doesn't hold up a blank sign" {
  tab = open_tab("/")
  tab.type("Your sign", "KIM")
  tab.press("enter")
  tab.press("enter")
  expect logged(tab) == ["1", "KIM", "4"]
  expect tab.is_visible("Letter a sign first, or choose Blank.")
}

test "an emptied field is a blank sign, and a sign that isn't held up doesn't outlast a reload" {
  tab = open_tab("/")
  tab.type("Your sign", "K")
  tab.press("backspace")
  expect line(tab, "#hold-up") == "Hold it up blank"
  tab.press("enter")
  expect logged(tab) == ["1", "blank", "5"]
  tab.type("Your sign", "KIM")
  tab.reload()
  expect tab.value("Your sign") == "" and line(tab, ".tally b") == "1 sign"
}

test "a repeat or a sign with a digit is refused, and costs nothing" {
  tab = open_after("Korima", ["KIM", "kim"])
  expect tab.is_visible("You've already held that one up.")
  hold_up(tab, "R2D2")
  expect tab.is_visible("A sign takes up to 10 letters, from A to Z.")
  expect logged(tab) == ["1", "KIM", "4"] and tab.value("Your sign") == "R2D2"
}

test "typing goes on the sign wherever the focus is, but not from a dialog" {
  tab = open_tab("/")
  tab.click("How to play")
  tab.press("a")
  tab.click("Got it")
  tab.press("control+r")
  for key in ["k", "i", "m"] { tab.press(key) }
  tab.press("enter")
  expect logged(tab) == ["1", "KIM", "4"]
}

test "Backspace doesn't start a blank sign, or rub out a letter from a dialog" {
  tab = open_tab("/")
  tab.press("backspace")
  expect tab.is_visible("Hold it up") and not tab.is_focused("Your sign")
  tab.click("MIRIK")
  tab.click("How to play")
  tab.press("backspace")
  expect tab.value(css("#sign")) == "MIRIK"
}

test "Enter after the page's own keys holds up the sign as it stands" {
  tab = open_after("Korima", [])
  for key in ["M", "I", "R", "A", "K", "O", "Rub out a letter"] { tab.click(key) }
  tab.press("enter")
  expect line(tab, ".tally b, #result") == "1 sign Welcome, MIRAK!"

  go_to(tab, "Selvadi")
  tab.click("Blank")
  tab.press("enter")
  expect logged(tab) == ["1", "blank", "6"]

  go_to(tab, "Tomeka")
  tab.click("M")
  for _ in 0..2 { tab.press("enter") }
  expect line(tab, ".tally b, .sign-log .lettered") == "1 sign M"
}

test "a key that's reached by Tab is pressed by Enter or Space, and keeps the focus" {
  tab = open_tab("/")
  for _ in 0..20 {
    if not tab.is_focused("M") { tab.press("tab") }
  }

  for key in ["enter", "space"] { tab.press(key) }
  expect tab.value("Your sign") == "MM" and line(tab, ".tally b") == "0 signs"
  expect tab.is_focused("M")
}

// The buttons are found by their place and not by name, so one that's added among them is tried
// too.
test "after a click or a tap on any button that letters a sign, Enter holds up just that sign" {
  set_time_limit(120s)
  buttons = each(".keys > button", ".tile", ".spelling", ".notes header button", ".name")
  (origin, signs) = match buttons {
    ".spelling" => ("Tomeka", "TOKO NOKO")
    ".name" => ("Korima", "")
    else => ("Tomeka", "")
  }

  tab = open_after(origin, signs.words().list())
  button = css("{buttons}:nth-of-type({each(1..=tab.count(css(buttons)))})")
  tab.type("Your sign", "XYZ")
  if each(false, true) { tab.tap(button) } else { tab.click(button) }
  sign = tab.value("Your sign")
  expect sign != "XYZ" and not tab.is_focused("Your sign")
  tab.press("enter")
  expect line(tab, ".scene figcaption").starts_with("You held up {sign_in_words(sign)}.")
}

test "after a click on a key, Tab can go to any key, which Enter and Space then press" {
  tab = open_after("Korima", [])
  tab.click("M")
  key = css(".keys > button:nth-of-type({each(1..=tab.count(css(".keys > button")))})")
  for _ in 0..20 {
    if not tab.is_focused(key) { tab.press("tab") }
  }

  tab.press(each("enter", "space"))
  expect tab.value("Your sign") != "M"
    and line(tab, ".tally b") == "0 signs"
    and tab.is_focused(key)
}
