import test_tabs { css, open_tab }
import ../helpers {
  Screen, ask_to_start, go_to, hold_up, logged, open_after, report_button, stakes,
}
import ../rules/flights { Flight }
import ../rules/helpers as rule_helpers { travelers_of }

with test_tabs

test "a whole shift, with one flight skipped until the end" {
  set_time_limit(120s)
  tab = open_after("Selvadi", [])
  parties = ["RELASI", "MOKO", "LUJ MUJU EREMEJ", "VONELO LONIVI LEROLE", "VIRIV ALOS RAVOS"]
  for party in parties {
    for name in party.words() { hold_up(tab, name) }
    tab.click(css(".result button"))
  }

  for sign in ["A", "B", "C", "MIRAK"] { hold_up(tab, sign) }
  tab.click("Finish the shift")
  expect tab.is_visible("Shift 1 is over")
  expect tab.is_visible("Everyone has a ride, and you have 17 of 18 stars.")
  expect tab.texts(css(".report tbody td"))[..4] == ["Korima", "MIRAK", "4", "3"]
  expect tab.count(css(".report .won")) == 17
}

test "the report names only the travelers who have been met" {
  tab = open_after("Zuremal", ["LUJ"])
  tab.click("Shift 1 · ★ 0")
  expect tab.is_visible("Shift 1 so far")
  expect tab.texts(css(".report tbody td:nth-child(2)"))
    == ["?", "?", "?", "?, LUJ, ?", "?, ?, ?", "?, ?, ?"]
}

test "a new shift has new passengers and no signs, and is saved" {
  tab = open_tab("/")
  first_list = tab.texts(css(".possible"))
  hold_up(tab, "MIRAK")
  go_to(tab, "Heviron")
  tab.click("Shift 1 · ★ 3")
  tab.click("Start that shift")
  tab.click("Clear it and start shift 2")
  expect tab.texts(css(".sheet h3")) == ["Bowler hat: 15 names fit"]
  second_list = tab.texts(css(".possible"))
  expect second_list != first_list
  tab.reload()
  expect tab.is_visible("Shift 2 · ★ 0") and tab.texts(css(".possible")) == second_list
}

test "a bad number or a change of mind leaves the shift alone" {
  tab = open_after("Korima", ["KIM"])
  tab.click("Shift 1 · ★ 0")
  for typed in ["0", "", "soon", "1000000"] {
    tab.type(css(".report input"), typed)
    expect tab.is_disabled("Start that shift")
  }

  tab.click("Close")
  expect logged(tab) == ["1", "KIM", "4"]
}

test "the report says why a number that's too large is refused" {
  tab = open_tab("/")
  tab.click("Shift 1 · ★ 0")
  tab.type(css(".report input"), "1000000")
  tab.press("enter")
  expect tab.is_visible("Choose a number from 1 to 999,999.")
}

test "a shift in progress is kept by Enter, and cleared by a yes" {
  tab = open_after("Korima", ["MIRAK"])
  go_to(tab, "Selvadi")
  hold_up(tab, "RESAD")
  ask_to_start(tab, 2)
  expect stakes(tab) == "Shift 1 has 2 signs and 3 stars" and tab.is_focused("Keep this shift")
  tab.press("enter")
  expect stakes(tab) is none and tab.is_visible("Shift 1 so far")
  tab.reload()
  ask_to_start(tab, 2)
  expect stakes(tab) == "Shift 1 has 2 signs and 3 stars"
  tab.click("Clear it and start shift 2")
  expect tab.is_visible("Shift 2 · ★ 0") and tab.count(css("dialog")) == 0
  expect tab.texts(css("[aria-selected=true] .origin, .tally b")) == ["Korima", "0 signs"]
  expect tab.stored(:local, "shift") == `{"number":2,"log":[]}`
}

test "a hint alone is worth asking about, even when the same shift is started" {
  tab = open_tab("/")
  tab.click("Hint (costs a star)")
  tab.click("Close")
  ask_to_start(tab, 1)
  expect stakes(tab) == "Shift 1 has 0 signs and 0 stars"
  tab.press("escape")
  expect stakes(tab) is none and tab.texts(css("#hint")) == ["Hint"]
  tab.click("Start that shift")
  tab.click("Clear it and start shift 1")
  expect tab.texts(css("#hint")) == ["Hint (costs a star)"]
}

test "a shift that's untouched or over is replaced with no question" {
  set_time_limit(120s)
  tab = open_tab("/")
  tab.type("Your sign", "KIM")
  ask_to_start(tab, 2)
  expect tab.is_visible("Shift 2 · ★ 0") and tab.count(css("dialog")) == 0
  for flight in Flight.all {
    go_to(tab, flight.origin)
    for name in travelers_of(2, flight) { hold_up(tab, name) }
  }

  ask_to_start(tab, 3)
  expect tab.is_visible("Shift 3 · ★ 0") and tab.count(css("dialog")) == 0
}

test "the shift after the last one is the first" {
  tab = open_tab("/?shift=999999")
  tab.click(report_button)
  expect tab.value(css(".report input")) == "1"
  tab.click("Start that shift")
  expect tab.texts(report_button) == ["Shift 1 · ★ 0"] and tab.count(css("dialog")) == 0
}

test "keeping a shift leaves the save, the flight, the draft and the report as they were" {
  tab = open_after("Heviron", ["HELIO"])
  tab.type("Your sign", "VON")
  tab.click("Shift 1 · ★ 0")
  tab.type(css(".report input"), "77")
  (screen, save) = (tab.screen(), tab.stored(:local, "shift"))
  tab.click("Start that shift")
  expect stakes(tab) == "Shift 1 has 1 sign and 0 stars"
  if each(false, true) { tab.click("Keep this shift") } else { tab.press("escape") }
  expect tab.screen() == screen and tab.stored(:local, "shift") == save
  expect tab.is_focused("Start that shift")
}

test "no number of Enters or spaces is a yes" {
  tab = open_after("Korima", ["KIM"])
  tab.click("Shift 1 · ★ 0")
  tab.press_in(each(css(".report input"), "Start that shift"), "enter")
  key = each("enter", "space")
  for _ in 0..4 { tab.press(key) }
  expect logged(tab) == ["1", "KIM", "4"]
}

test "a double click leaves the question open, with the focus on keeping the shift" {
  (width, height) = each((320, 480), (568, 280), (1280, 800))
  tab = open_after("Korima", ["KIM"], screen: Screen { width, height })
  tab.click("Shift 1 · ★ 0")
  tab.double_click("Start that shift")
  expect tab.is_focused("Keep this shift") and logged(tab) == ["1", "KIM", "4"]

  // The yes isn't under the pointer, so not even a second click that comes much later can press it.
  expect not tab.bounding_box("Clear it and start shift 2")
    .overlaps(tab.bounding_box("Start that shift"))
}

test "after a yes, the focus goes back to the button that opened the report" {
  tab = open_after("Korima", ["KIM"])
  ask_to_start(tab, 2)
  tab.press_in("Clear it and start shift 2", "enter")
  expect tab.is_focused("Shift 2 · ★ 0")
}
