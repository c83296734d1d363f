// A tap can move the page, and leave Hint under the finger. These need layout, so they run in
// Chromium.
import test_tabs { BrowserTab, css, wait }
import ./helpers { hold_up, line, open_after, touch_phone }

with test_tabs

// In pixels from the screen's top left corner.
data Spot { x: F64, y: F64 }

fn middle_of(tab: BrowserTab, target: Str) -> Spot {
  box = tab.bounding_box(target)
  Spot { x: box.x + box.width / 2.0, y: box.y + box.height / 2.0 }
}

type Pointer = finger | mouse

fn press(tab: BrowserTab, pointer: Pointer, spot: Spot) {
  front = css(if tab.count(css("dialog")) > 0 { "dialog" } else { "html" })
  box = tab.bounding_box(front)
  if pointer == :finger {
    tab.finger_down(front, spot.x - box.x, spot.y - box.y)
    tab.finger_up()
  } else {
    tab.point_at(front, spot.x - box.x, spot.y - box.y)
    tab.pointer_down()
    tab.pointer_up()
  }
}

fn scroll_to_middle(tab: BrowserTab, target: Str) {
  tab.scroll_by(css("html"), 0, middle_of(tab, target).y - 350.0)
  wait(1s)
}

fn is_on_hint(tab: BrowserTab, spot: Spot) -> Bool {
  box = tab.bounding_box(css("#hint"))
  box.x <= spot.x <= box.x + box.width and box.y <= spot.y <= box.y + box.height
}

fn has_taken_hint(tab: BrowserTab) -> Bool {
  line(tab, "#hint") != "Hint (costs a star)" or tab.count(css("dialog")) > 0
}

test "a second tap where a tile was doesn't take a hint, and a tap three seconds later does" {
  set_time_limit(120s)
  tab = open_after("Vasiro", ["SAL"], screen: touch_phone)
  letter = each("V", "R", "S")
  tile = css(".notes:last-of-type .tile[aria-label^={letter}]")
  scroll_to_middle(tab, tile)
  spot = middle_of(tab, tile)
  press(tab, :finger, spot)
  wait(each(800ms, 1800ms))
  expect is_on_hint(tab, spot)
  press(tab, :finger, spot)
  expect not has_taken_hint(tab)
  expect tab.value("Your sign") == letter.repeat(6) and tab.is_focused("Hold it up")
  expect 0.0 < middle_of(tab, "Your sign").y < 700.0
  wait(3s)
  press(tab, :finger, spot)
  expect tab.is_visible("Letter it")
}

test "that second tap is ignored even if the star is already spent" {
  tab = open_after("Vasiro", [], screen: touch_phone)
  for target in [css("#hint"), "Close"] { tab.click(target) }
  hold_up(tab, "SAL")
  save = tab.stored(:local, "shift")
  tile = css(".notes:last-of-type .tile[aria-label^=V]")
  scroll_to_middle(tab, tile)
  spot = middle_of(tab, tile)
  press(tab, :finger, spot)
  wait(800ms)
  expect is_on_hint(tab, spot) and line(tab, "#hint") == "Hint"
  press(tab, :finger, spot)
  expect tab.count(css("dialog")) == 0 and tab.stored(:local, "shift") == save
  expect tab.value("Your sign") == "VVVVVV"
}

// Closes any dialog, and scrolls until Hint is under this spot.
fn bring_hint_to(tab: BrowserTab, spot: Spot) {
  tab.press("escape")
  tab.scroll_by(css("html"), 0, middle_of(tab, css("#hint")).y - spot.y)
  wait(100ms)
  expect is_on_hint(tab, spot)
}

// Scrolls the target to the middle of the screen, and presses the part of it that's in line with
// Hint.
fn press_in_line(tab: BrowserTab, pointer: Pointer, target: Str) -> Spot {
  scroll_to_middle(tab, target)
  spot = Spot { x: middle_of(tab, css("#hint")).x, y: middle_of(tab, target).y }
  press(tab, pointer, spot)
  spot
}

test "whatever was pressed, its spot takes no hint for two seconds, however often it's pressed" {
  set_time_limit(120s)
  pointer = each(Pointer.finger, :mouse)
  (origin, target) = each(
    ("Korima", "Hold it up"),
    ("Korima", css(".key:first-child")),
    ("Korima", css(".scene")),
    ("Korima", "MIRAK"),
    ("Korima", css(".crossed_off", text: "RIKA")),
    ("Vasiro", css(".notes:last-of-type .tiles")),
    ("Vasiro", css(".sign-log th:last-child")),
  )
  tab = open_after(origin, [""], screen: touch_phone)
  spot = press_in_line(tab, pointer, target)
  bring_hint_to(tab, spot)
  for (pause, slip) in [(100ms, 0.0), (600ms, 0.0), (500ms, -23.0), (650ms, 12.0)] {
    wait(pause)
    press(tab, pointer, Spot { ..spot, x: spot.x + slip })
    expect not has_taken_hint(tab) and not tab.is_focused(css("#hint"))
  }

  wait(100ms)
  press(tab, pointer, spot)
  expect tab.is_visible("Letter it")
}

test "that goes for a press in a dialog too, and for one before the last" {
  pointer = each(Pointer.finger, :mouse)
  tab = open_after("Vasiro", [""], screen: touch_phone)
  scroll_to_middle(tab, css("#hint"))
  spot = middle_of(tab, css("#hint"))
  tab.press_in("How to play", "enter")
  press(tab, pointer, spot)
  bring_hint_to(tab, spot)
  wait(600ms)
  press(tab, pointer, middle_of(tab, "A"))
  wait(600ms)
  press(tab, pointer, spot)
  expect tab.value("Your sign") == "A" and not has_taken_hint(tab)
}

test "meanwhile, a key or a press on another part of Hint takes one" {
  tab = open_after("Vasiro", [""], screen: touch_phone)
  spot = press_in_line(tab, :finger, css(".scene"))
  bring_hint_to(tab, spot)
  wait(600ms)
  press(tab, :finger, spot)
  match each("finger", "mouse", "enter", "space") {
    "finger" => press(tab, :finger, Spot { ..spot, x: spot.x + 25.0 })
    "mouse" => press(tab, :mouse, Spot { ..spot, x: spot.x - 25.0 })
    key => tab.press_in(css("#hint"), key)
  }

  expect tab.is_visible("Letter it")
}

test "a finger that scrolls the page isn't a tap, where it lands or where it lifts" {
  tab = open_after("Vasiro", [""], screen: touch_phone)
  scroll_to_middle(tab, css(".intro"))
  start = Spot { x: middle_of(tab, css("#hint")).x, y: 350.0 }
  top = tab.bounding_box(css("html")).y
  tab.finger_down(css("html"), start.x, start.y - top)
  tab.finger_move(css("html"), start.x, start.y - top - 60.0)
  tab.finger_up()
  spot = Spot { ..start, y: start.y - each(0.0, 60.0) }
  bring_hint_to(tab, spot)
  press(tab, :finger, spot)
  expect tab.is_visible("Letter it")
}
