// What a player can see on a small screen. These need layout, so they run in Chromium.
import test_tabs { BoundingBox, BrowserTab, css, open_tab, wait }
import ./rules/flights { Flight }
import ./helpers {
  Screen, ask_to_start, go_to, hold_up, line, nonsense, open_after, open_save, open_shift,
  report_button, save_of, touch_phone,
}

with test_tabs

const dialog_openers: List<Text> = ["How to play", "Shift 1 · ★ 0", "Hint (costs a star)"]

test "on a phone, the help opens at its start" {
  tab = open_tab("/")
  tab.resize(360, 640)
  tab.click("How to play")
  expect tab.bounding_box(css("dialog h2")).y > tab.bounding_box(css("dialog")).y
}

test "on a phone that's on its side, a hint opens at its advice" {
  tab = open_after("Zuremal", [], screen: Screen { width: 740, height: 360 })
  tab.click(css("#hint"))
  expect tab.bounding_box(css("dialog h2")).y > tab.bounding_box(css("dialog")).y
}

fn is_level_with(inner: BoundingBox, outer: BoundingBox) -> Bool {
  outer.y <= inner.y and inner.y + inner.height <= outer.y + outer.height
}

test "on any screen, each dialog opens with its title and the focus in sight" {
  set_time_limit(120s)
  (width, height) = each((320, 480), (360, 640), (568, 280), (740, 360), (1280, 600))
  tab = open_after("Zuremal", [], screen: Screen { width, height })
  for opener in dialog_openers {
    tab.click(opener)
    frame = tab.bounding_box(css("dialog"))
    for part in ["dialog h2", "dialog :focus"] {
      expect is_level_with(tab.bounding_box(css(part)), frame)
    }

    tab.press("escape")
  }
}

test "every flight fits a phone, in play and at its end" {
  set_time_limit(120s)
  tab = open_tab("/")
  tab.resize(360, 740)
  for origin in ["Korima", "Tomeka", "Heviron", "Vasiro"] {
    go_to(tab, origin)
    hold_up(tab, "WWWWWWWWWW")
    tab.type("Your sign", "MMMMMMMMMM")
    expect not tab.overflows_horizontally(css("html"))
    expect not tab.overflows_horizontally(css(".sign-log"))
  }

  for name in ["VIRIV", "ALOS", "RAVOS"] { hold_up(tab, name) }
  expect tab.is_visible("What they were counting") and not tab.overflows_horizontally(css("html"))
}

test "on a narrow phone, the report shows all three of a flight's stars" {
  tab = open_after("Korima", ["MIRAK"], screen: Screen { width: 320, height: 640 })
  tab.click("Shift 1 · ★ 3")
  frame = tab.bounding_box(css("dialog"))
  stars = tab.bounding_boxes(css("dialog .won"))
  expect stars.count(star => star.x + star.width <= frame.x + frame.width) == 3
}

test "on a narrow phone, a heading for two travelers stays on the clipboard" {
  tab = open_after("Zuremal", ["ZUREMALJAM"], screen: Screen { width: 320, height: 640 })
  expect tab.is_visible("Beard and Headphones: 15 names fit")
  expect not tab.overflows_horizontally(css(".clipboard"))
}

// The page and each part of it that has an edge, or that would scroll sideways.
const panels: List<Text> = [
  "html", "[role=tab]", ".scene", ".desk", ".clipboard", ".sheet", ".notes", ".sign-log",
  ".line-ups li", "dialog", "dialog > *",
]

fn overfull_panels(tab: BrowserTab) -> List<Text> {
  wait(1s)
  panels.filter(panel => tab.count(css(panel)) > 0 and tab.overflows_horizontally(css(panel)))
}

test "at any width, nothing spills out of a panel, in play, in a dialog or at the end" {
  set_time_limit(120s)
  screen = Screen { width: each(320, 360, 545, 930), height: 640 }
  (origin, names) = each(("Zuremal", "MUJU LUJ EREMEJ"), ("Vasiro", "VIRIV ALOS RAVOS"))

  // These are as long as a sign can be, and leave two travelers under one heading.
  tab = open_after(origin, ["ZUREMALJAM", "WWWWWWWWWW"], screen: screen)
  expect overfull_panels(tab) == []
  for opener in dialog_openers {
    tab.click(opener)
    expect overfull_panels(tab) == []
    tab.press("escape")
  }

  for name in names.words() {
    hold_up(tab, name)
    expect overfull_panels(tab) == []
  }

  tab.click(report_button)
  expect overfull_panels(tab) == []
}

test "on any screen, the question before clearing a shift is all in sight" {
  set_time_limit(120s)
  (width, height) = each((320, 480), (568, 280), (1280, 600))
  tab = open_after("Korima", ["KIM"], screen: Screen { width, height })
  ask_to_start(tab, 999_999)
  expect overfull_panels(tab) == []
  window = BoundingBox { x: 0.0, y: 0.0, width: F64(width), height: F64(height) }
  expect tab.bounding_boxes(css("[role=alertdialog], [role=alertdialog] *"))
    .all(part => is_level_with(part, window))
}

fn is_in_sight(tab: BrowserTab, selector: Str) -> Bool {
  phone = BoundingBox { x: 0.0, y: 0.0, width: 390.0, height: 700.0 }
  is_level_with(tab.bounding_box(css(selector)), phone)
}

test "on a phone, the field and the worst case are seen together, and the keys stay put" {
  tab = open_after("Selvadi", [], screen: Screen { width: 390, height: 700 })
  keys = tab.bounding_boxes(css(".keys button"))
  for key in "resad".chars { tab.press("{key}") }
  expect line(tab, ".forecast b") == "16 names"
  expect is_in_sight(tab, ".forecast")
    and is_in_sight(tab, "#sign")
    and is_in_sight(tab, ".key:first-child")
  expect tab.bounding_boxes(css(".keys button")) == keys
}

test "on a phone, a bad link's notice doesn't keep the worst case out of sight" {
  tab = open_tab("/?shift=7x")
  tab.resize(390, 700)
  for key in "kim".chars { tab.press("{key}") }
  expect overfull_panels(tab) == [] and tab.count(css(".alert")) == 1
  expect is_in_sight(tab, ".forecast") and is_in_sight(tab, "#sign")
}

test "on any flight, no worst case or complaint moves the keys, however narrow the screen" {
  set_time_limit(120s)
  tab = open_tab("/")
  tab.resize(each(320, 345, 390), 700)
  for flight in Flight.all {
    go_to(tab, flight.origin)
    tab.focus("Your sign")
    keys = tab.bounding_boxes(css(".keys button"))
    for sign in ["X", "A", "XXXXXXXXXX", "XXXXXXXXXA", "R2"] {
      tab.type("Your sign", sign)
      expect is_in_sight(tab, ".outlook") and is_in_sight(tab, "#sign")
      expect tab.bounding_boxes(css(".keys button")) == keys
    }
  }
}

test "typing while the phone is scrolled down to the notes brings the worst case into sight" {
  tab = open_after("Vasiro", ["", "VA"])
  tab.resize(390, 700)
  tab.focus("Your sign")
  tab.scroll_by(css("html"), 0, each(640, 900))
  wait(1s)
  expect not is_in_sight(tab, "#sign")
  tab.press("a")
  wait(1s)
  expect is_in_sight(tab, ".forecast") and is_in_sight(tab, "#sign")
  words = tab.bounding_box(css(".forecast"))
  expect words.y + words.height <= tab.bounding_box(css("#sign")).y
}

test "the worst case stays in sight of the keys when the field is scrolled away" {
  tab = open_after("Vasiro", ["", "VA"])
  tab.resize(390, 700)
  tab.click("A")
  tab.scroll_by(css("html"), 0, tab.bounding_box("V").y - 25.0)
  wait(1s)
  keys = tab.bounding_boxes(css(".keys button"))
  tab.click("V")
  expect tab.value("Your sign") == "AV" and tab.bounding_boxes(css(".keys button")) == keys
  expect is_in_sight(tab, ".forecast") and not is_in_sight(tab, "#sign")
}

// In shift 293, SIVILO has six places, and a blank leaves each with all seven letters.
test "three travelers' notes fit a screen 320 pixels wide, at their fullest" {
  set_time_limit(120s)
  tab = open_shift(each(1, 293))
  tab.resize(320, 640)
  go_to(tab, "Vasiro")
  for sign in ["", "WWWWA", "AAAAAA", "IIIIII", "LLLLLL", "RRRRRR", "SSSSSS", "VA"] {
    hold_up(tab, sign)
    for part in ["html", ".notes", ".tile", ".places li", ".spellings"] {
      expect not tab.overflows_horizontally(css(part))
    }
  }
}

test "on a phone, each page of a long flight's line-ups fits, and opens at its top" {
  tab = open_save(save_of(1, "midnight", nonsense(100) + ["VIRIV", "ALOS", "RAVOS"]))
  tab.resize(320, 700)
  for _ in 0..4 {
    tab.click("Next page")
    expect overfull_panels(tab) == [] and is_in_sight(tab, ".line-ups h2")
    expect is_in_sight(tab, ".line-ups li:first-child h3")
  }
}

test "however the phone is scrolled, a tap on a key moves none, and stays out of the field" {
  tab = open_after("Vasiro", [], screen: touch_phone)
  tab.scroll_by(css("html"), 0, tab.bounding_box("V").y - each(5.0, 40.0, 400.0))
  wait(1s)
  keys = tab.bounding_boxes(css(".keys button"))
  for at in 1..=tab.count(css(".keys > button")) {
    tab.tap(css(".keys > button:nth-of-type({at})"))
    wait(1s)
    expect tab.bounding_boxes(css(".keys button")) == keys and not tab.is_focused("Your sign")
  }
}

test "at the foot of the page, a tap that shortens the list or the notes moves no key" {
  (origin, signs, letters) = each(("Korima", "", "MIRAK"), ("Tomeka", "KKKKK", "MOKOO"))
  tab = open_after(origin, signs.words().list())
  tab.resize(390, 700)
  for letter in letters.chars {
    tab.scroll_by(css("html"), 0, 2000)
    wait(1s)
    keys = tab.bounding_boxes(css(".keys button"))
    tab.tap("{letter}")
    wait(1s)
    expect tab.bounding_boxes(css(".keys button")) == keys
  }
}
