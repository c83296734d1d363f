import test_tabs { BrowserTab, css, open_blank_tab }

// Its label changes with the shift and its stars.
pub const report_button = css(".masthead button:last-child")

pub fn letter_sign(tab: BrowserTab, sign: Str) {
  if sign.is_empty() { tab.click("Blank") } else { tab.type("Your sign", sign) }
}

pub fn hold_up(tab: BrowserTab, sign: Str) {
  letter_sign(tab, sign)
  tab.click(css("#hold-up"))
}

// The cells of the sign log, row by row.
pub fn logged(tab: BrowserTab) -> List<Text> { tab.texts(css(".sign-log tbody td")) }

pub fn go_to(tab: BrowserTab, origin: Str) { tab.click(css(".board .origin", text: origin)) }

// A window's size in pixels. Only a test that runs in Chromium can tell one from another.
pub data Screen { width: Int, height: Int, has_touch: Bool = false }

pub const touch_phone = Screen { width: 390, height: 700, has_touch: true }

// Opens shift 1, goes to this flight, and holds up these signs.
pub fn open_after(origin: Str, signs: [Str], screen: Screen? = none) -> BrowserTab {
  tab = open_blank_tab()
  if screen is some(chosen) {
    if chosen.has_touch { tab.add_touch_screen() }
    tab.resize(chosen.width, chosen.height)
  }

  tab.visit("/")
  go_to(tab, origin)
  for sign in signs { hold_up(tab, sign) }
  tab
}

// The words of all that matches, on one line.
pub fn line(tab: BrowserTab, selector: Str) -> Text { tab.texts(css(selector)).join(" ") }

// Opens the report, and presses its button to start this shift.
pub fn ask_to_start(tab: BrowserTab, number: Int) {
  tab.click(report_button)
  tab.type(css(".report input"), "{number}")
  tab.click("Start that shift")
}

// What the question says would be lost. It's none if nothing is being asked.
pub fn stakes(tab: BrowserTab) -> Text? {
  words = try tab.texts(css("#stakes")).first()
  words.cut_text(" so far").0
}

// Up to 125 signs that tell nothing, from WWWWWWWBBB on.
pub fn nonsense(count: Size) -> List<Text> {
  List.filled_by(count, at => {
    "WWWWWWW" + [at / 25, at / 5 % 5, at % 5].map(digit => "BCDEF"[digit..digit + 1]).join("")
  })
}

// The save of a shift in which these signs have been held up, on the flight with this name, and
// then perhaps a hint taken. A test of an old or a damaged save writes its own text instead, so
// that it can't change along with this.
pub fn save_of(number: Int, flight: Str, signs: [Text], has_hint: Bool = false) -> Text {
  var moves = signs.map(sign => `{"hold_up":"` + sign + `"}`)
  if has_hint { moves.push(`"take_hint"`) }
  log = moves.map(move => `{"flight":"` + flight + `","move":` + move + "}")
  "\{\"number\":{number},\"log\":[{log.join(",")}]}"
}

pub fn open_save(save: Str, address: Str = "/", browser: Str = "tab") -> BrowserTab {
  tab = open_blank_tab(browser: browser)
  tab.store(:local, "shift", save)
  tab.visit(address)
  tab
}

// Each number has a browser of its own, so that two shifts can be played side by side.
pub fn open_shift(number: Int) -> BrowserTab {
  open_save(save_of(number, "dawn", []), browser: "shift {number}")
}
