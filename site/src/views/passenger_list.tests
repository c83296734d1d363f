// The first list is AKIMI AROM ILIKARI KIM KIMAKOL KIROM LOMOLO MIKIR MIRAK MIRAMIR MIRIK MOROMIR
// RIKA RILOMAK ROKOLIR, and the traveler is MIRAK.
import test_tabs { BoundingBox, BrowserTab, css, open_tab, wait }
import ../helpers { hold_up, line, open_after }

with test_tabs

// The names that are drawn level with the group that has this answer.
fn names_beside(tab: BrowserTab, edits: Int) -> List<Text> {
  band = tab.bounding_box(css(".group", text: "{edits}"))
  tab.texts(css(".sheet .name"))
    .filter(name => band.y <= tab.bounding_box(name).y < band.y + band.height)
}

test "a draft sorts the list by answer, and says what it could leave" {
  tab = open_tab("/")
  tab.click("Blank")
  expect tab.texts(css(".group")) == ["3", "4", "5", "6", "7"]
  expect tab.texts(css(".forecast b")) == ["6 names"]
  wait(1s)
  expect names_beside(tab, 4) == ["AROM", "RIKA"]
  expect tab.bounding_box("RIKA").x > tab.bounding_box("AROM").x + tab.bounding_box("AROM").width
  expect names_beside(tab, 7) == ["ILIKARI", "KIMAKOL", "MIRAMIR", "MOROMIR", "RILOMAK", "ROKOLIR"]
}

test "long names fit their labels at any width" {
  tab = open_tab("/")
  tab.resize(each(320, 940, 1280), 800)
  tab.click("Blank")
  wait(1s)
  expect not tab.overflows_horizontally("MOROMIR")
}

test "each answer crosses off the names that don't fit it" {
  tab = open_tab("/")
  expect tab.texts(css(".sheet h3")) == ["Bowler hat: 15 names fit"]
  hold_up(tab, "")
  expect tab.texts(css(".possible")) == ["AKIMI", "KIROM", "MIKIR", "MIRAK", "MIRIK"]
  expect tab.count(css(".crossed_off")) == 10
  hold_up(tab, "MIRIK")
  expect tab.texts(css(".possible")) == ["MIRAK"]
  expect tab.texts(css(".sheet h3")) == ["Bowler hat: 1 name fits", "Crossed off"]
}

test "picking a name letters it, and Enter holds it up" {
  tab = open_tab("/")
  tab.click("MIRIK")
  expect tab.value("Your sign") == "MIRIK" and tab.count(css(".sign-log")) == 0
  tab.press("enter")
  expect tab.texts(css(".bubble .headline")) == ["1"]
}

test "after a pick, Backspace rubs out one letter, and the rest can be typed and held up" {
  tab = open_after("Selvadi", [])
  tab.click("ARILI")
  tab.press("backspace")
  expect tab.value("Your sign") == "ARIL"
  for key in ["backspace", "v", "enter"] { tab.press(key) }
  expect tab.texts(css(".sign-log .lettered")) == ["ARIV"]
}

test "travelers who have answered alike share their names, and the forecast takes the worst" {
  tab = open_after("Zuremal", [])
  expect tab.texts(css(".sheet h3")) == ["All three: 30 names fit"]
  hold_up(tab, "ZUREMALJAM")
  expect tab.texts(css(".sheet h3"))
    == ["Beard and Headphones: 15 names fit", "Sun hat: 3 names fit", "Crossed off"]

  // Six of the fifteen have four letters, and only two of the three share a length.
  tab.click("Blank")
  expect tab.texts(css(".forecast b")) == ["6 names"]
}

test "a screen reader and Tab get each name under its own heading, in the screen's order" {
  tab = open_after("Zuremal", ["ZUREMALJAM"])
  read = tab.texts(css(".sheet :is(h3, .name)"))
  expect read[0] == "Beard and Headphones: 15 names fit"
  expect read[1..16].has("MUJU") and read[1..16].has("LUJ")
  expect read[16..21] == ["Sun hat: 3 names fit", "EREMEJ", "LARAJA", "REMUZAR", "Crossed off"]
  expect read[21..].size == 12 and read[21..] == tab.texts(css(".crossed_off"))

  tab.type("Your sign", "LUJ")
  expect line(tab, ".sheet :is(h3, .name)")
    .contains("3 names fit LARAJA EREMEJ REMUZAR Crossed off")
  tab.focus(tab.texts(css(".possible"))[14])
  for (name, edits) in [("LARAJA", 4), ("EREMEJ", 5), ("REMUZAR", 6)] {
    tab.press("tab")
    expect tab.is_focused(name)
      and tab.attribute(name, "aria-description") == "would answer {edits}"
  }
}

test "on every open flight, the list is read in the order that it's drawn, whatever is lettered" {
  set_time_limit(120s)
  (origin, signs) =
    each(("Korima", "KIM"), ("Selvadi", "RESAD"), ("Zuremal", "MUJA LUJ"), ("Heviron", "HELIO"))
  tab = open_after(origin, signs.words().list())
  for draft in [none, some("MIR"), some("LEVEL")] {
    if draft is some(sign) { tab.type("Your sign", sign) }
    wait(1s)
    boxes = tab.bounding_boxes(css(".sheet > *"))
    expect boxes
      == boxes.sorted_by(box => (box.y.to_int_clamped(-9999, 9999), box.x.to_int_clamped(0, 9999)))
  }
}

// test/twins.py compares all of the HTML, on every open flight and after signs too.
test "before any sign, the traveler's name is drawn like the other fourteen" {
  tab = open_tab("/")
  names = tab.texts(css(".sheet .name"))
  expect names.size == 15 and names == names.sorted() and names.has("MIRAK")
  for attribute in ["class", "aria-description", "aria-label", "title", "disabled"] {
    expect names.all(name => tab.attribute(name, attribute) == tab.attribute("AKIMI", attribute))
  }

  // They're all of one size, and fill three lines of five in order.
  boxes = tab.bounding_boxes(css(".sheet .name"))
  for at, box in boxes {
    expect box == BoundingBox { ..boxes[0], x: boxes[at % 5].x, y: boxes[at - at % 5].y }
  }
}
