// The page as a whole. In shift 1, the first traveler is MIRAK.
import test_tabs { BrowserTab, css, open_tab, role }
import ./helpers { go_to, hold_up, letter_sign, line, logged, open_after }

with test_tabs

test "each sign is logged with its answer, newest first" {
  tab = open_after("Korima", ["mirik", "", "RIKA"])
  expect logged(tab) == ["3", "RIKA", "3", "2", "blank", "5", "1", "MIRIK", "1"]
}

// Presses Enter on a sign, as README.md says to, and returns what the traveler says.
fn reply_to(tab: BrowserTab, sign: Str) -> Text {
  letter_sign(tab, sign)
  tab.press("enter")
  line(tab, ".scene figcaption").cut_text(": ").1 else ""
}

test "the two games in README.md go as they're shown" {
  tab = open_tab("/")
  expect tab.count(css(".possible")) == 15
  expect reply_to(tab, "") == "“5 edits.”"
  expect line(tab, ".possible") == "AKIMI KIROM MIKIR MIRAK MIRIK"
  expect reply_to(tab, "MIRIK") == "“1 edit.”" and line(tab, ".possible") == "MIRAK"
  expect reply_to(tab, "MIRAK") == "“That's me!”"
  expect line(tab, ".result .won") == "★Everyone met ★3 signs or fewer ★No hints"

  go_to(tab, "Tomeka")
  expect line(tab, ".total") == "864 spellings fit"
  expect reply_to(tab, "TOKO") == "“1 edit.”" and line(tab, ".total") == "14 spellings fit"
  expect reply_to(tab, "NOKO") == "“1 edit.”"
  expect line(tab, ".total, .spelling") == "1 spelling fits MOKO"
  expect reply_to(tab, "MOKO") == "“That's me!”"
}

test "the examples in the help have the answers that their words explain" {
  tab = open_tab("/")
  tab.click("How to play")
  expect tab.texts(css(".help figcaption b"))
    == ["“2 edits.”", "“6 edits.”", "“5 edits.”", "“4 edits.”"]
}

test "random clicking and typing never breaks the page" {
  set_time_limit(120s)
  open_tab("/").run_random_steps(80)
}

test "a long run of signs goes on to a second page of the log" {
  set_time_limit(120s)
  tab = open_tab("/")
  for letter in "ABCDEFGHIJKLMNOPQRSTUVWXYZ".chars { hold_up(tab, "{letter}") }
  expect logged(tab)[..3] == ["26", "Z", "5"]
  tab.click("Next page")
  expect logged(tab) == ["1", "A", "4"]
}

test "whatever is typed in a field, the page either takes it or says why not" {
  set_time_limit(120s)
  typed = each("", " ", "0", "7", "-7", "1.5", "999999", "999,999", "1000000", "kim", "k m", "Zoë")
  tab = open_tab("/")
  if each(false, true) { tab.click("Shift 1 · ★ 0") }
  field = if tab.count(css("dialog")) > 0 { css("dialog input") } else { "Your sign" }
  tab.type(field, typed)
  tab.press("enter")
  is_taken = tab.stored(:local, "shift") is not none
  expect is_taken != tab.texts(role(:alert)).any(reason => not reason.is_empty())
}
