import test_tabs { BrowserTab, css, open_tab }
import ../helpers { go_to, hold_up, line, nonsense, open_after, open_save, save_of }

with test_tabs

// Reads one row of letters or marks from each drawing of the sign at this position.
fn drawn(tab: BrowserTab, sign: Int, row: Str) -> Text {
  tab.texts(css(".line-ups ol > li:nth-child({sign}) .{row}")).join("")
}

fn captions(tab: BrowserTab, sign: Int, tag: Str) -> List<Text> {
  tab.texts(css(".line-ups ol > li:nth-child({sign}) figcaption {tag}"))
}

test "the ending lines each sign up against the name" {
  tab = open_after("Korima", ["AMIRO", "", "MIRAK"])
  expect drawn(tab, 1, "top") == "AMIRO·"
  expect drawn(tab, 1, "symbol") == "×|||↓+"
  expect drawn(tab, 1, "bottom") == "·MIRAK"
  expect drawn(tab, 2, "top") == "·····" and drawn(tab, 2, "bottom") == "MIRAK"
  expect drawn(tab, 3, "symbol") == "|||||"
  expect tab.texts(css(".line-ups figcaption b")) == ["3 edits", "5 edits", "That's me!"]
  expect tab.has_text(css(".line-ups"), "3 edits: 1 replaced, 1 inserted, 1 deleted")

  // AKIMI, AROM, KIROM, MIRAK and MIRIK need three edits, and all but AROM have five letters.
  expect tab.texts(css(".line-ups figcaption small")) == ["5 names left", "4 names left"]
}

test "with three travelers, every sign meets every name" {
  tab = open_after("Zuremal", ["LUJ", "MUJU", "EREMEJ"])
  expect tab.is_visible("Welcome, MUJU, LUJ and EREMEJ!") and tab.is_focused(css("#result"))
  expect tab.count(css(".alignment")) == 9
  expect drawn(tab, 1, "bottom") == "MUJULUJEREMEJ"
  expect tab.count(css(".unanswered")) == 3
}

test "each of three travelers has their own answers and names left, until they're met" {
  tab = open_after("Zuremal", ["MUJA", "", "LUJ", "MUJU", "EREMEJ"])
  expect captions(tab, 1, "b") == ["1 edit", "2 edits", "5 edits"]
  expect captions(tab, 1, "small") == ["2 names left", "3 names left", "10 names left"]

  // MUJU and RUJA are as long as each other, but only LUJ is left of LUJ, MEZA and RUJAZ.
  expect captions(tab, 2, "small") == ["2 names left", "1 name left", "7 names left"]
  expect captions(tab, 2, "p").map(caption => caption.cut_text(" inserted").0)
    == ["4 edits: 4", "3 edits: 3", "6 edits: 6"]
  expect captions(tab, 3, "b") == ["2 edits", "That's me!", "5 edits"]
  expect captions(tab, 3, "small") == ["2 names left", "4 names left"]
  expect captions(tab, 4, "small") == ["3 names left"]
  expect captions(tab, 5, "p") == ["Already met", "Already met", "That's me!"]
}

test "the result says which stars were won, and leads to the next flight" {
  tab = open_tab("/")
  tab.click("Hint (costs a star)")
  tab.click("Close")
  for sign in ["KIM", "AROM", "MIRAK"] { hold_up(tab, sign) }
  expect tab.is_visible("You narrowed down a list of 15 with 3 signs.")
  expect tab.texts(css(".result .won")) == ["★Everyone met", "★3 signs or fewer"]
  expect tab.texts(css(".line-ups h3 small")) == ["Sign 1, after a hint", "Sign 2", "Sign 3"]
  tab.click("Meet the 09:15 from Selvadi")
  expect tab.texts(css(".sheet h3")) == ["Glasses: 50 names fit"]
}

const six_signs: [Str] = ["JUE", "JEREJ", "LAZ", "MUJU", "LUJ", "EREMEJ"]

test "six signs keep to Zuremal's par" {
  tab = open_after("Zuremal", six_signs)
  expect tab.texts(css(".result .won")) == ["★Everyone met", "★6 signs or fewer", "★No hints"]
  tab.click("Shift 1 · ★ 3")
  expect tab.texts(css(".report tbody td:nth-child(4)")) == ["3", "4", "9", "6", "6", "15"]
}

test "seven signs miss Zuremal's par" {
  tab = open_after("Zuremal", [""])
  for sign in six_signs { hold_up(tab, sign) }
  expect tab.texts(css(".result .won")) == ["★Everyone met", "★No hints"]
}

test "a shift that was saved when Zuremal's par was 5 is scored by the new one" {
  tab = open_save(
    `{"number":1,"log":[{"flight":"afternoon","move":{"hold_up":"JUE"}},`
      + `{"flight":"afternoon","move":{"hold_up":"JEREJ"}},`
      + `{"flight":"afternoon","move":{"hold_up":"LAZ"}},`
      + `{"flight":"afternoon","move":{"hold_up":"MUJU"}},`
      + `{"flight":"afternoon","move":{"hold_up":"LUJ"}},`
      + `{"flight":"afternoon","move":{"hold_up":"EREMEJ"}}]}`
  )
  expect tab.is_visible("Shift 1 · ★ 3") and tab.count(css(".result .won")) == 3
}

test "a round that another tab finishes doesn't leave a draft in the driver's hands" {
  (first, second) = (open_tab("/"), open_tab("/"))
  second.type("Your sign", "KIM")
  hold_up(first, "MIRAK")
  expect second.attribute(css(".raised .marker"), "data-text") == "MIRAK"
}

// What's said under the last traveler's line-up, for the sign at this position on the page.
fn last_caption(tab: BrowserTab, sign: Int) -> Text {
  line(tab, ".line-ups li:nth-child({sign}) :is(h3 *, figure:last-child :is(b, small))")
}

test "a flight of 103 signs ends with its stars, and has its line-ups on pages" {
  set_time_limit(120s)
  tab = open_save(save_of(1, "midnight", nonsense(100)))
  for name in ["VIRIV", "ALOS", "RAVOS"] { hold_up(tab, name) }
  expect tab.is_focused(css("#result"))
  for origin in ["Korima", "Vasiro"] { go_to(tab, origin) }
  expect line(tab, ".tally b") == "103 signs" and tab.count(css(".result .won")) == 2
  expect last_caption(tab, 1) == "Sign 1 WWWWWWWBBB 10 edits 300 names left"

  tab.click("Page 11")
  expect tab.has_text(css(".line-ups header"), "This is page 11 of 11.")
  expect tab.is_focused(css(".line-ups h2"))
  expect last_caption(tab, 1) == "Sign 101 VIRIV 5 edits 81 names left"
  expect last_caption(tab, 2) == "Sign 102 ALOS 2 edits 10 names left"
  tab.click("Previous page")
  expect last_caption(tab, 10) == "Sign 100 WWWWWWWEFF 10 edits 300 names left"
}

test "thirty signs are all lined up at once, and thirty-one aren't" {
  (count, shown, pagers) = each((30, 30, 0), (31, 10, 1))
  tab = open_save(save_of(1, "dawn", nonsense(count - 1) + ["MIRAK"]))
  expect tab.count(css(".alignment")) == shown and tab.count(css(".line-ups nav")) == pagers
}

test "coming back to a long flight starts at the first page of its line-ups" {
  set_time_limit(120s)
  tab = open_after("Korima", nonsense(40).map(sign => sign[..]) + ["MIRAK"])
  tab.click("Page 5")
  expect line(tab, ".line-ups h3 > *") == "Sign 41 MIRAK"
  for origin in ["Selvadi", "Korima"] { go_to(tab, origin) }
  expect tab.has_text(css(".line-ups header"), "This is page 1 of 5.")
  expect tab.texts(css(".line-ups h3 small")) == List.filled_by(10, at => "Sign {at + 1}")
}

test "if another tab puts a shorter flight in a long one's place, its line-ups are shown" {
  tab = open_save(save_of(1, "dawn", nonsense(40) + ["MIRAK"]))
  tab.click("Page 5")
  tab.store(:local, "shift", save_of(1, "dawn", ["KIM", "MIRAK"]))
  expect line(tab, ".line-ups h3 b") == "KIM MIRAK"
}
