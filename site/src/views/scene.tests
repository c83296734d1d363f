import test_tabs { css, open_tab }
import ../helpers { open_after }

with test_tabs

test "the driver's sign shows the draft, and goes up with its answer" {
  tab = open_tab("/")
  tab.type("Your sign", "kim")
  expect tab.attribute(css(".marker"), "data-text") == "KIM"
  expect tab.count(css(".raised")) == 0 and tab.count(css(".marker path")) == 3

  tab.click("Hold it up")
  expect tab.attribute(css(".raised .marker"), "data-text") == "KIM"
  expect tab.texts(css(".bubble .headline")) == ["4"]
  expect tab.texts(css("figcaption")) == ["You held up KIM. Bowler hat: “4 edits.”"]
}

test "an old answer isn't shown beside a new draft" {
  tab = open_after("Korima", ["MIRIK"])
  expect tab.texts(css(".bubble .headline")) == ["1"]
  tab.click("M")
  expect tab.count(css(".bubble")) == 0
  expect tab.texts(css("figcaption")) == ["You held up MIRIK. Bowler hat: “1 edit.”"]
}
