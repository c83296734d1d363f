import test_tabs { BrowserTab, css, open_blank_tab }

pub fn hold_up(tab: BrowserTab, sign: Str) {
  if sign.is_empty() { tab.click("Blank") } else { tab.type("Your sign", sign) }
  tab.click(css("#hold-up"))
}

// The cells of the sign log, row by row.
pub fn logged(tab: BrowserTab) -> List<Text> { tab.texts(css(".sign-log tbody td")) }

pub fn go_to(tab: BrowserTab, origin: Str) { tab.click(css(".board .origin", text: origin)) }

pub fn open_shift(number: Int) -> BrowserTab {
  tab = open_blank_tab(browser: "shift {number}")
  tab.store(:local, "shift", "\{\"number\": {number}, \"log\": []}")
  tab.visit("/")
  tab
}
