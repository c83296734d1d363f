// What a player can see on a small screen. These need layout, so they run in Chromium.
import test_tabs { css, open_tab }
import ./helpers { go_to }

with test_tabs

test "on a phone, the help opens at its start" {
  tab = open_tab("/")
  tab.resize(360, 640)
  tab.click("How to play")
  expect tab.bounding_box(css("dialog h2")).y > tab.bounding_box(css("dialog")).y
}

test "on a phone that's on its side, a hint opens at its advice" {
  tab = open_tab("/")
  tab.resize(740, 360)
  go_to(tab, "Zuremal")
  tab.click(css("#hint"))
  expect tab.bounding_box(css("dialog h2")).y > tab.bounding_box(css("dialog")).y
}
