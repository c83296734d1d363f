import test_tabs { BrowserTab, css, open_tab, wait }
import ../helpers { go_to, hold_up, line, logged, open_after }

with test_tabs

test "a hint shows each offer's worst case, and letters the smallest" {
  tab = open_after("Korima", [""])
  tab.click("Hint (costs a star)")

  // AKIMI, KIROM, MIKIR, MIRAK and MIRIK are left, and would answer MIRIK with 4, 3, 2, 1 and 0.
  expect tab.texts(css(".offers tbody td"))
    == ["MIRIK", "1", "LMKMIAK", "2", "MMLIAK", "2", "AAAAAAA", "3"]
  expect tab.is_visible("Dispatch says to try MIRIK") and tab.texts(css(".bar.best")) == ["1"]

  tab.click("Letter it")
  wait(100ms)
  expect tab.value("Your sign") == "MIRIK" and logged(tab) == ["1", "blank", "5"]
}

test "a hint weighs all three travelers, and offers a name for each" {
  tab = open_after("Zuremal", ["MUJA"])
  tab.click("Hint (costs a star)")

  // The first is MUJU or RUJA, and the second is LUJ, MEZA or RUJAZ, so RUJA would settle both. But
  // the third has ten names, of which five would answer RUJA alike, and only three ERULER.
  expect tab.texts(css(".offers tbody tr"))
    == ["ERULER 3", "REMU 3", "MEZA 4", "AEE 4", "RUJA 5", "MMMMMMM 5", "blank 7"]
  expect tab.is_visible("Dispatch says to try ERULER") and tab.texts(css(".bar.best")) == ["3"]
}

// Takes a hint, and expects that this name is the best in a table of so many rows.
fn expect_advice(tab: BrowserTab, name: Str, worst_case: Int, rows: Int) {
  tab.click("Hint (costs a star)")
  offers = tab.texts(css(".offers tbody tr"))
  expect offers.has("{name} {worst_case}") and offers.size == rows
  expect tab.is_visible("Dispatch says to try {name}")
  expect tab.texts(css(".bar.best")) == ["{worst_case}"]
}

test "a first hint finds the best name on the whole list, whether that's open or sealed" {
  (origin, name, worst_case, rows) =
    each(("Selvadi", "RESAD", 16, 5), ("Tomeka", "NOKON", 69, 5), ("Vasiro", "LOROLO", 94, 7))
  expect_advice(open_after(origin, []), name, worst_case, rows)
}

const counts_names = "These numbers count names on the sealed list."

test "on a sealed flight, a hint says that it counts names, and leaves the notebook as it was" {
  tab = open_after("Tomeka", [])
  notes = line(tab, ".clipboard")
  expect_advice(tab, "NOKON", 69, 5)
  expect tab.has_text(css("dialog"), counts_names)
  tab.click("Close")
  expect line(tab, ".clipboard") == notes and line(tab, ".total") == "864 spellings fit"

  go_to(tab, "Selvadi")
  expect_advice(tab, "RESAD", 16, 5)
  expect not tab.has_text(css("dialog"), counts_names)
}

test "a later hint finds the best of the names that fit any of three travelers" {
  tab = open_after("Vasiro", ["ROVOLO"])
  expect tab.texts(css(".bubble .headline")) == ["6", "5", "3"]
  expect_advice(tab, "VASAL", 31, 7)
}

test "a hint costs a star, even if it's closed and the page is reloaded" {
  tab = open_tab("/")
  tab.click("Hint (costs a star)")
  tab.click("Close")
  expect tab.value("Your sign") == ""
  tab.reload()
  expect tab.is_visible("Hint")
  hold_up(tab, "MIRAK")
  expect tab.attribute(css(".board .stars"), "aria-label") == "2 of 3 stars"
}

test "hints alone meet three travelers on a sealed list" {
  set_time_limit(120s)
  tab = open_after("Vasiro", [])
  for _ in 0..9 {
    if tab.count(css("#hint")) == 0 { break }
    tab.click(css("#hint"))
    tab.click("Letter it")
    wait(100ms)
    tab.press("enter")
  }

  expect tab.texts(css(".bubble .headline")) == ["VIRIV", "ALOS", "RAVOS"]
}

test "sorting the offers doesn't hold up the sign behind the dialog" {
  tab = open_tab("/")
  tab.type("Your sign", "KIM")
  tab.click(css("#hint"))
  tab.click("Sign")
  tab.press("escape")
  expect tab.texts(css(".tally b")) == ["0 signs"] and tab.value("Your sign") == "KIM"
}

test "a hint goes away when another tab holds up a sign" {
  (first, second) = (open_tab("/"), open_tab("/"))
  first.click(css("#hint"))
  expect first.is_visible("Letter it")
  hold_up(second, "KIM")
  expect not first.is_visible("Letter it")
}
