// A page test's browser never refuses to copy, so test/copy_link.py tries that.
import test_tabs { BrowserTab, css, open_tab }
import ../helpers { ask_to_start, go_to, hold_up, line, open_after, report_button }
import ../rules/flights { Flight }
import ../rules/helpers as rule_helpers { travelers_of }

with test_tabs

const origin = "https://page.test"
const button = "Copy a link to this shift"

fn message(tab: BrowserTab) -> Text { line(tab, ".report .share [role=status] p") }

test "the link is to the report's own shift, which copying leaves alone" {
  tab = open_after("Korima", ["MIRAK"])
  save = tab.stored(:local, "shift")
  tab.click(report_button)
  tab.type(css(".report input"), each("42", ""))
  expect message(tab) == ""
  tab.click(button)
  expect tab.copied() == "{origin}/?shift=1" and message(tab) == "Link copied."
  expect tab.is_visible("Shift 1 · ★ 3") and tab.stored(:local, "shift") == save
}

test "a link has nothing of the address that the page was opened at but its path" {
  (address, ending) = each(
    ("/?from=chat&shift=0042#top", "/?shift=42"),
    ("/?from=chat#top", "/?shift=1"),
    ("/index.html?shift=7x&from=chat", "/index.html?shift=1"),
  )
  tab = open_tab(address)
  tab.click(report_button)
  tab.click(button)
  expect tab.copied() == origin + ending
}

test "the link is the same all through a shift, and a friend meets the same travelers by it" {
  set_time_limit(120s)
  sender = open_tab("/")
  ask_to_start(sender, 293)
  for flight in Flight.all {
    go_to(sender, flight.origin)
    for name in travelers_of(293, flight) { hold_up(sender, name) }
    sender.set_clipboard("")
    sender.click(report_button)
    sender.click(button)
    expect sender.copied() == "{origin}/?shift=293"
    sender.click("Close")
  }

  friend = open_tab(sender.copied()?.strip_prefix(origin) else "", browser: "friend")
  expect friend.is_visible("Shift 293 · ★ 0")
  for flight in Flight.all {
    go_to(friend, flight.origin)
    for name in travelers_of(293, flight) { hold_up(friend, name) }
  }

  expect friend.is_visible("Shift 293 · ★ 18") and sender.is_visible("Shift 293 · ★ 18")
}

test "the report doesn't go on saying that a link was copied once it's about another shift" {
  (first, second) = (open_tab("/"), open_tab("/"))
  first.click(report_button)
  first.click(button)
  expect message(first) == "Link copied."
  ask_to_start(second, 2)
  expect message(first) == ""
  first.click(button)
  expect first.copied() == "{origin}/?shift=2"
}
