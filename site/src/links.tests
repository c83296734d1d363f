// Opening a link to a shift.
import test_tabs { BrowserTab, css, open_blank_tab, open_tab }
import ./helpers {
  ask_to_start, go_to, hold_up, logged, open_after, open_save, report_button, save_of, stakes,
}

with test_tabs

// The shift, its stars, the chosen flight and that flight's signs.
fn standing(tab: BrowserTab) -> Text {
  (tab.texts(report_button) + tab.texts(css("[aria-selected=true] .origin, .tally b"))).join(" ")
}

test "a link starts its shift on Korima" {
  tab = open_tab("/?shift=7")
  expect standing(tab) == "Shift 7 · ★ 0 Korima 0 signs" and tab.count(css("dialog")) == 0
  hold_up(tab, "")
  expect logged(tab) == ["1", "blank", "7"]
  hold_up(tab, "RILAMAK")
  expect tab.is_visible("Welcome, RILAMAK!")
}

test "leading zeros and whatever a chat app adds are ignored" {
  (address, number, name) =
    each(("/?from=chat&shift=0042#top", 42, "IROMO"), ("/?shift=999999", 999_999, "KARO"))
  tab = open_tab(address)
  hold_up(tab, name)
  expect standing(tab) == "Shift {number} · ★ 3 Korima 1 sign"
}

test "a finished shift is shown as it ended by its own link, and replaced by another's" {
  set_time_limit(120s)
  tab = open_tab("/")
  parties = [
    "MIRAK",
    "RELASI",
    "MOKO",
    "MUJU LUJ EREMEJ",
    "VONELO LONIVI LEROLE",
    "VIRIV ALOS RAVOS",
  ]
  for party in parties {
    for name in party.words() { hold_up(tab, name) }
    tab.click(css(".result button"))
  }

  save = tab.stored(:local, "shift")
  tab.visit("/?shift=1")
  expect standing(tab) == "Shift 1 · ★ 18 Vasiro 3 signs" and tab.count(css("dialog")) == 0
  expect tab.stored(:local, "shift") == save
  tab.visit("/?shift=7")
  expect standing(tab) == "Shift 7 · ★ 0 Korima 0 signs" and tab.count(css("dialog")) == 0
}

test "once another shift is started, in any tab, a reload stays on that one" {
  tab = open_tab("/?shift=7")
  ask_to_start(if each(false, true) { open_tab("/") } else { tab }, 8)
  tab.reload()
  expect standing(tab) == "Shift 8 · ★ 0 Korima 0 signs"
}

test "a link's shift outlasts a reload, with or without signs, and nothing is asked" {
  tab = open_tab("/?shift=7")
  tab.reload()
  expect standing(tab) == "Shift 7 · ★ 0 Korima 0 signs"
  go_to(tab, "Heviron")
  hold_up(tab, "HELIO")
  tab.reload()
  expect standing(tab) == "Shift 7 · ★ 0 Heviron 1 sign" and tab.count(css("dialog")) == 0
}

test "Back doesn't come to the link again" {
  tab = open_tab("/?from=chat")
  tab.visit("/?shift=7")
  ask_to_start(tab, 8)
  tab.back()
  expect tab.address() == "/?from=chat" and standing(tab) == "Shift 8 · ★ 0 Korima 0 signs"
}

test "a link to the shift in progress goes on with it, in this tab or another" {
  playing = open_tab("/?shift=7")
  hold_up(playing, "RILAMAK")
  go_to(playing, "Tomeka")
  hold_up(playing, "KKKKK")
  playing.visit("/?shift=007")
  playing.type("Your sign", "MO")
  for tab in [playing, open_tab("/?shift=007")] {
    expect tab.count(css("dialog")) == 0 and standing(tab) == "Shift 7 · ★ 3 Tomeka 1 sign"
    expect logged(tab) == ["1", "KKKKK", "4"]
  }

  expect playing.value("Your sign") == "MO"
}

test "a link to the saved shift opens just what the plain address does, and writes nothing" {
  compact = each(
    save_of(7, "dawn", []),
    save_of(7, "dusk", [], has_hint: true),
    save_of(7, "dawn", ["RILAMAK"]),
  )

  // The page writes no spaces, so these would go if it wrote the same shift back.
  save = compact.replace(":", ": ")
  plain = open_save(save)
  plain.set_storage_full(each(false, true))
  before = plain.screen()
  linked = open_tab("/?shift=7")
  expect linked.screen() == before and plain.screen() == before
  expect linked.stored(:local, "shift") == save and linked.address() == "/"
}

test "a link to another shift still asks, and so does starting the same one from the report" {
  tab = open_tab("/?shift=7")
  hold_up(tab, "KIM")
  tab.visit("/?shift=9")
  expect tab.is_visible("Clear shift 7?")
  tab.click("Keep this shift")
  ask_to_start(tab, 7)
  expect tab.is_visible("Clear shift 7?")
}

test "a link asks before it clears a shift in progress, and keeping that changes nothing" {
  tab = open_after("Heviron", ["HELIO"])
  save = tab.stored(:local, "shift")
  tab.visit("/?shift=7")
  expect stakes(tab) == "Shift 1 has 1 sign and 0 stars" and tab.is_focused("Keep this shift")
  tab.press(each("enter", "escape"))
  expect standing(tab) == "Shift 1 · ★ 0 Heviron 1 sign" and tab.count(css("dialog")) == 0
  tab.reload()
  expect tab.stored(:local, "shift") == save and tab.count(css("dialog")) == 0
}

test "a reload while a link's question is open drops the link" {
  tab = open_after("Korima", ["KIM"])
  tab.visit("/?shift=7")
  expect tab.is_visible("Clear shift 1?")
  tab.reload()
  expect standing(tab) == "Shift 1 · ★ 0 Korima 1 sign" and tab.count(css("dialog")) == 0
  expect logged(tab) == ["1", "KIM", "4"]
}

test "a yes starts the link's shift, on Korima" {
  tab = open_after("Heviron", [])
  tab.click(css("#hint"))
  tab.visit("/?shift=7")
  tab.click("Clear it and start shift 7")
  expect standing(tab) == "Shift 7 · ★ 0 Korima 0 signs" and tab.count(css("dialog")) == 0
  expect tab.stored(:local, "shift") == `{"number":7,"log":[]}`
}

test "a link's question follows another tab's signs, and is dropped if that starts a shift" {
  playing = open_after("Korima", ["KIM"])
  linked = open_tab("/?shift=7")
  hold_up(playing, "MIRAK")
  expect stakes(linked) == "Shift 1 has 2 signs and 3 stars" and stakes(playing) is none
  ask_to_start(playing, 2)
  playing.click("Clear it and start shift 2")
  hold_up(playing, "AAA")
  expect stakes(linked) is none and standing(linked) == "Shift 2 · ★ 0 Korima 1 sign"
}

test "a yes to a link doesn't cover moves that its tab hasn't heard of" {
  tab = open_after("Korima", ["KIM"])
  tab.visit("/?shift=7")
  save = save_of(each(1, 2), "dusk", [], has_hint: true)
  tab.store(:local, "shift", save, is_heard: false)
  tab.click("Clear it and start shift 7")
  expect tab.stored(:local, "shift") == save
}

test "a link's shift is played even if the browser can't save it" {
  tab = open_blank_tab()
  tab.set_storage_full(true)
  tab.visit("/?shift=7")
  hold_up(tab, "RILAMAK")
  expect standing(tab) == "Shift 7 · ★ 3 Korima 1 sign"
}

const notice = "That link has no shift number from 1 to 999,999."

test "a bad link opens shift 1 with a notice, which a sign takes away for good" {
  tab = open_tab("/?shift={each("0", "1000000", "-7", "7.5", "7x", "")}")
  expect standing(tab) == "Shift 1 · ★ 0 Korima 0 signs" and tab.is_visible(notice)
  expect tab.stored(:local, "shift") is none
  hold_up(tab, "MIRAK")
  expect not tab.is_visible(notice) and tab.is_focused(css("#result"))
  tab.reload()
  expect standing(tab) == "Shift 1 · ★ 3 Korima 1 sign" and not tab.is_visible(notice)
}

test "an address that names no shift gets no notice, and is left as it is" {
  tab = open_tab("/?from=chat")
  expect standing(tab) == "Shift 1 · ★ 0 Korima 0 signs" and not tab.is_visible(notice)
  hold_up(tab, "KIM")
  expect tab.address() == "/?from=chat"
}

test "a bad link opens the saved shift, and its notice outlasts all but a sign or a new shift" {
  tab = open_after("Heviron", ["HELIO"])
  tab.visit("/?shift=7x")
  expect standing(tab) == "Shift 1 · ★ 0 Heviron 1 sign" and tab.count(css("dialog")) == 0
  for refused in ["HELIO", "R2"] { hold_up(tab, refused) }
  go_to(tab, "Korima")
  for target in [css("#hint"), "Close"] { tab.click(target) }
  ask_to_start(tab, 2)
  tab.click("Keep this shift")
  tab.reload()
  expect tab.is_visible(notice)
  ask_to_start(tab, 2)
  tab.click("Clear it and start shift 2")
  expect standing(tab) == "Shift 2 · ★ 0 Korima 0 signs" and not tab.is_visible(notice)
}

test "the field keeps the focus when a sign takes the notice away" {
  tab = open_tab("/?shift=")
  tab.type("Your sign", "KIM")
  tab.press("enter")
  expect not tab.is_visible(notice) and tab.is_focused("Your sign")
}
