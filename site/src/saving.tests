// The save, through a reload, a full store and damage. In shift 1, the first traveler is MIRAK.
import test_tabs { open_tab }
import ./helpers { hold_up, logged, open_after, open_save }

with test_tabs

test "the round and its name outlast a reload" {
  tab = open_after("Korima", ["MIRIK"])
  tab.reload()
  expect logged(tab) == ["1", "MIRIK", "1"]
  hold_up(tab, "MIRAK")
  expect tab.is_visible("Welcome, MIRAK!")
}

test "the game goes on when the browser can't save it" {
  tab = open_tab("/")
  tab.set_storage_full(true)
  for sign in ["KIM", "MIRIK"] { hold_up(tab, sign) }
  expect logged(tab) == ["2", "MIRIK", "1", "1", "KIM", "4"]
}

test "a shift that's started while the browser can't save is played, and is saved once it can be" {
  tab = open_after("Korima", ["MIRAK"])
  tab.set_storage_full(true)
  tab.click("Shift 1 · ★ 3")
  tab.click("Start that shift")
  tab.click("Clear it and start shift 2")
  hold_up(tab, "A")
  tab.set_storage_full(false)
  hold_up(tab, "")
  tab.reload()
  expect tab.is_visible("Shift 2 · ★ 0")
  expect logged(tab) == ["2", "blank", "3", "1", "A", "3"]
}

test "a damaged save starts a fresh shift" {
  tab = open_after("Korima", ["KIM"])
  tab.store(:local, "shift", `{"number": 0}`)
  tab.reload()
  hold_up(tab, "MIRIK")
  expect logged(tab) == ["1", "MIRIK", "1"]
}

const unreadable_notice = "Your saved shift couldn't be read, so this is a fresh one."

test "the player is told when their shift can't be read, until they play on" {
  tab = open_tab("/")
  expect not tab.is_visible(unreadable_notice)
  tab.store(:local, "shift", `{"number":7,"log":[{"flight":"dawn","move":"undo"}]}`)
  tab.reload()
  expect tab.is_visible(unreadable_notice)
  hold_up(tab, "KIM")
  expect not tab.is_visible(unreadable_notice)
}

test "they're told so too when a link starts the fresh shift" {
  tab = open_save("damaged", address: "/?shift=7")
  expect tab.is_visible("Shift 7 · ★ 0") and tab.is_visible(unreadable_notice)
  expect tab.stored(:local, "shift.unread") == "damaged"
  hold_up(tab, "KIM")
  expect not tab.is_visible(unreadable_notice)
}

test "a save that's cut short or has lost a character is either loaded or reported" {
  set_time_limit(120s)
  whole = `{"number":17,"log":[{"flight":"dusk","move":{"hold_up":"HELIO"}}]}`
  at = each(0..whole.size)
  tab = open_save("{whole[..at]}{each("", whole[at + 1..])}")
  is_loaded = logged(tab).size > 0
  expect is_loaded != tab.is_visible(unreadable_notice)
}
