// Two tabs share one save, and either may be behind the other.
import test_tabs { BrowserTab, css, open_tab }
import ./helpers { ask_to_start, hold_up, logged, open_after, report_button, save_of, stakes }

with test_tabs

test "two tabs play the same round" {
  (first, second) = (open_tab("/"), open_tab("/"))
  second.type("Your sign", "KIM")
  hold_up(first, "KIM")
  second.click("Hold it up")
  hold_up(second, "MIRIK")
  expect logged(first) == ["2", "MIRIK", "1", "1", "KIM", "4"]
  expect logged(second) == logged(first)
}

const second_shift = save_of(2, "dawn", ["AAA"])

test "a hint that's asked for in one shift doesn't cost a star in another" {
  tab = open_tab("/")
  tab.store(:local, "shift", second_shift, is_heard: false)
  tab.click("Hint (costs a star)")
  expect tab.stored(:local, "shift") == second_shift
  expect tab.is_visible("Shift 2 · ★ 0") and tab.count(css("dialog")) == 0
}

test "a sign that's lettered for one shift isn't spent in another, or lost" {
  tab = open_tab("/")
  tab.store(:local, "shift", second_shift, is_heard: false)
  hold_up(tab, "MIRAK")
  expect tab.stored(:local, "shift") == second_shift
  expect tab.is_visible("Shift 2 · ★ 0") and tab.value("Your sign") == "MIRAK"
}

test "leaving one shift doesn't clear another" {
  tab = open_tab("/")
  tab.click("Shift 1 · ★ 0")
  tab.store(:local, "shift", second_shift, is_heard: false)
  tab.click("Start that shift")
  expect tab.stored(:local, "shift") == second_shift
  expect tab.is_visible("Shift 2 so far")
}

// The controls are reached by Tab and not by name, so one that's added among them is tried too.
test "no control changes a shift other than the one that it's shown with" {
  set_time_limit(120s)
  tab = open_tab("/")
  tab.type("Your sign", "MIRAK")
  tab.focus("How to play")
  if each(false, true) { tab.click("Shift 1 · ★ 0") }
  for _ in 0..each(0..18) { tab.press("tab") }
  tab.store(:local, "shift", second_shift, is_heard: false)
  tab.press("enter")
  expect tab.stored(:local, "shift") == second_shift
}

test "a hint that another tab has put away doesn't open again by itself" {
  (first, second) = (open_tab("/"), open_tab("/"))
  first.click(css("#hint"))
  hold_up(second, "KIM")
  first.type("Your sign", "RO")
  second.click(css("#hint"))
  expect first.count(css("dialog")) == 0
}

test "the report doesn't offer the shift that another tab is playing as the next one" {
  (first, second) = (open_tab("/"), open_tab("/"))
  for tab in [first, second] { tab.click("Shift 1 · ★ 0") }
  second.click("Start that shift")
  hold_up(second, "AAA")
  expect first.is_visible("Shift 2 so far") and first.value(css(".report input")) == "3"
}

type Step = sign | hint | next_shift

const yes_button = css("[role=alertdialog] button:first-child")

fn take_step(tab: BrowserTab, step: Step, turn: Int) {
  match step {
    :sign => hold_up(tab, "A".repeat(turn + 1))
    :hint => for target in [css("#hint"), "Close"] { tab.click(target) }
    :next_shift => {
      for target in [report_button, "Start that shift"] { tab.click(target) }
      if stakes(tab) is not none { tab.click(yes_button) }
    }
  }
}

test "whatever another tab does, a dialog is either as a new tab would show it or shut for good" {
  set_time_limit(120s)
  opener = each(css("#hint"), report_button)
  (first, second) = (open_tab("/"), open_tab("/"))
  first.click(opener)
  var is_open = true
  for turn in 0..2 {
    take_step(second, each(Step.sign, :hint, :next_shift), turn)
    is_open = is_open and first.count(css("dialog")) > 0
    fresh = open_tab("/")
    if is_open { fresh.click(opener) }
    expect first.screen() == fresh.screen()
    fresh.close()
  }
}

const first_shift = save_of(1, "dusk", ["HELIO"])

test "a tab that takes its shift to be untouched asks before it clears another tab's signs" {
  tab = open_tab("/")
  tab.store(:local, "shift", first_shift, is_heard: false)
  ask_to_start(tab, each(1, 2))
  expect stakes(tab) == "Shift 1 has 1 sign and 0 stars"
  expect tab.stored(:local, "shift") == first_shift
}

test "a yes doesn't cover signs that the question didn't know of, even if it's pressed twice" {
  tab = open_tab("/")
  tab.click(css("#hint"))
  tab.click("Close")
  ask_to_start(tab, 2)
  tab.store(:local, "shift", first_shift, is_heard: false)
  if each(false, true) { tab.double_click(yes_button) } else { tab.press_in(yes_button, "enter") }
  expect stakes(tab) == "Shift 1 has 1 sign and 0 stars" and tab.is_focused("Keep this shift")
  expect tab.stored(:local, "shift") == first_shift
  tab.press_in(yes_button, "enter")
  expect tab.is_visible("Shift 2 · ★ 0")
}

test "a yes to losing one shift doesn't clear another" {
  tab = open_after("Korima", ["KIM"])
  ask_to_start(tab, 3)
  tab.store(:local, "shift", second_shift, is_heard: false)
  tab.click(yes_button)
  expect tab.stored(:local, "shift") == second_shift
  expect tab.is_visible("Shift 2 so far") and stakes(tab) is none
}

test "the question follows another tab's signs, and is dropped for good if that starts a shift" {
  (first, second) = (open_tab("/"), open_tab("/"))
  hold_up(first, "KIM")
  ask_to_start(first, 5)
  first.focus(yes_button)
  hold_up(second, "MIRAK")
  expect stakes(first) == "Shift 1 has 2 signs and 3 stars" and first.is_focused("Keep this shift")
  ask_to_start(second, each(1, 2))
  second.click(yes_button)
  hold_up(second, "AAA")
  expect stakes(first) is none
}
