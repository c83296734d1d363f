// In shift 1, the travelers from Zuremal are MUJU, LUJ and EREMEJ.
import test_tabs { css }
import ../helpers { go_to, hold_up, logged, open_after }

with test_tabs

test "three travelers answer at once, and one who's been met stops" {
  tab = open_after("Zuremal", ["LUJ"])
  expect tab.texts(css(".bubble .headline")) == ["2", "LUJ", "5"]
  expect tab.count(css(".traveler.met")) == 1
  hold_up(tab, "MEZE")
  expect logged(tab) == ["2", "MEZE", "3", "", "4", "1", "LUJ", "2", "Met", "5"]
  expect tab.texts(css("figcaption")) == ["You held up MEZE. Beard: “3 edits.” Sun hat: “4 edits.”"]
  expect tab.texts(css(".sheet .met")) == ["LUJ"]
  expect tab.texts(css(".tally")) == ["2 signs · par 6"]
}

test "the board counts who's waiting, and shows a finished flight's stars" {
  tab = open_after("Korima", ["A", "B", "C", "MIRAK"])
  go_to(tab, "Zuremal")
  hold_up(tab, "MUJU")
  expect tab.texts(css(".board .state"))[1..]
    == ["1 waiting", "1 waiting", "2 waiting", "3 waiting", "3 waiting"]
  expect tab.attribute(css(".board .stars"), "aria-label") == "2 of 3 stars"
  expect tab.count(css(".board .won")) == 2
}

test "a flight keeps its signs while you're away, but a draft doesn't follow you" {
  tab = open_after("Korima", ["KIM"])
  tab.type("Your sign", "AROM")
  go_to(tab, "Heviron")
  expect tab.value("Your sign") == "" and logged(tab).is_empty()
  go_to(tab, "Korima")
  expect logged(tab) == ["1", "KIM", "4"]
}

test "a reload comes back to the flight that was last played" {
  tab = open_after("Selvadi", [""])
  tab.reload()
  expect tab.texts(css("[aria-selected=true] .origin")) == ["Selvadi"]
}
