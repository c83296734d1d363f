import test_tabs { css, open_tab }
import ../helpers { go_to, hold_up, logged }

with test_tabs

test "a whole shift, with one flight skipped until the end" {
  set_time_limit(120s)
  tab = open_tab("/")
  go_to(tab, "Selvadi")
  parties = ["RELASI", "MOKO", "LUJ MUJU EREMEJ", "VONELO LONIVI LEROLE", "VIRIV ALOS RAVOS"]
  for party in parties {
    for name in party.words() { hold_up(tab, name) }
    tab.click(css(".result button"))
  }

  for sign in ["A", "B", "C", "MIRAK"] { hold_up(tab, sign) }
  tab.click("Finish the shift")
  expect tab.is_visible("Shift 1 is over")
  expect tab.is_visible("Everyone has a ride, and you have 17 of 18 stars.")
  expect tab.texts(css(".report tbody td"))[..4] == ["Korima", "MIRAK", "4", "3"]
  expect tab.count(css(".report .won")) == 17
}

test "the report names only the travelers who have been met" {
  tab = open_tab("/")
  go_to(tab, "Zuremal")
  hold_up(tab, "LUJ")
  tab.click("Shift 1 · ★ 0")
  expect tab.is_visible("Shift 1 so far")
  expect tab.texts(css(".report tbody td:nth-child(2)"))
    == ["?", "?", "?", "?, LUJ, ?", "?, ?, ?", "?, ?, ?"]
}

test "a new shift has new passengers and no signs, and is saved" {
  tab = open_tab("/")
  first_list = tab.texts(css(".possible"))
  hold_up(tab, "MIRAK")
  go_to(tab, "Heviron")
  tab.click("Shift 1 · ★ 3")
  tab.click("Start that shift")
  expect tab.texts(css(".sheet h3")) == ["Bowler hat: 15 names fit"]
  second_list = tab.texts(css(".possible"))
  expect second_list != first_list
  tab.reload()
  expect tab.is_visible("Shift 2 · ★ 0") and tab.texts(css(".possible")) == second_list
}

test "a bad number or a change of mind leaves the shift alone" {
  tab = open_tab("/")
  hold_up(tab, "KIM")
  tab.click("Shift 1 · ★ 0")
  for typed in ["0", "", "soon", "1000000"] {
    tab.type(css(".report input"), typed)
    expect tab.is_disabled("Start that shift")
  }

  tab.click("Close")
  expect logged(tab) == ["1", "KIM", "4"]
}

test "the report says why a number that's too large is refused" {
  tab = open_tab("/")
  tab.click("Shift 1 · ★ 0")
  tab.type(css(".report input"), "1000000")
  tab.press("enter")
  expect tab.is_visible("Choose a number from 1 to 999,999.")
}
