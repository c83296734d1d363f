import test_tabs { BrowserTab, css }
import ../helpers { hold_up, open_after }

with test_tabs

// The travelers from Vasiro. No two have the same hair, so that says whose face is drawn.
const party: List<Look> = [:sun_hat, :beard, :headphones]

fn is_face_of(tab: BrowserTab, place: Str, look: Look) -> Bool {
  tab.attribute(css("{place} .portrait > circle:first-child"), "fill") == look.hair
}

test "each traveler's results are shown beside their own face" {
  tab = open_after("Vasiro", [""])
  expect tab.texts(css(".sign-log .who")) == ["Sun hat", "Beard", "Headphones"]
  for at, look in party {
    expect is_face_of(tab, ".sign-log th:nth-child({at + 3})", look)
    expect is_face_of(tab, ".notes:nth-of-type({at + 1})", look)
  }

  for name in ["RAVOS", "VIRIV", "ALOS"] { hold_up(tab, name) }
  for at, look in party {
    expect is_face_of(tab, ".line-ups li:first-child figure:nth-of-type({at + 1})", look)
  }
}
