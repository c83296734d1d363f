// A tap can move the page, and leave Hint under the finger. These need layout, so they run in
// Chromium.
import test_tabs { BrowserTab, css, open_blank_tab, wait }
import ./helpers { go_to, hold_up, line }

with test_tabs

// In pixels from the screen's top left corner.
data Spot { x: F64, y: F64 }

fn middle_of(tab: BrowserTab, target: Str) -> Spot {
  box = tab.bounding_box(target)
  Spot { x: box.x + box.width / 2.0, y: box.y + box.height / 2.0 }
}

fn tap(tab: BrowserTab, spot: Spot) {
  tab.finger_down(css("html"), spot.x, spot.y - tab.bounding_box(css("html")).y)
  tab.finger_up()
}

fn scroll_to_middle(tab: BrowserTab, target: Str) {
  tab.scroll_by(css("html"), 0, middle_of(tab, target).y - 350.0)
  wait(1s)
}

fn open_phone(origin: Str, sign: Str) -> BrowserTab {
  tab = open_blank_tab()
  tab.add_touch_screen()
  tab.resize(390, 700)
  tab.visit("/")
  go_to(tab, origin)
  hold_up(tab, sign)
  tab
}

fn is_on_hint(tab: BrowserTab, spot: Spot) -> Bool {
  box = tab.bounding_box(css("#hint"))
  box.x <= spot.x <= box.x + box.width and box.y <= spot.y <= box.y + box.height
}

fn has_taken_hint(tab: BrowserTab) -> Bool {
  line(tab, "#hint") != "Hint (costs a star)" or tab.count(css("dialog")) > 0
}

test "a second tap where a tile was doesn't take a hint, and a tap three seconds later does" {
  set_time_limit(120s)
  tab = open_phone("Vasiro", "SAL")
  letter = each("V", "R", "S")
  tile = css(".notes:last-of-type .tile[aria-label^={letter}]")
  scroll_to_middle(tab, tile)
  spot = middle_of(tab, tile)
  tap(tab, spot)
  wait(each(800ms, 1800ms))
  expect is_on_hint(tab, spot)
  tap(tab, spot)
  expect not has_taken_hint(tab)
  expect tab.value("Your sign") == letter.repeat(6) and tab.is_focused("Hold it up")
  expect 0.0 < middle_of(tab, "Your sign").y < 700.0
  wait(3s)
  tap(tab, spot)
  expect tab.is_visible("Letter it")
}
