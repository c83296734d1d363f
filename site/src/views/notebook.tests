// In shift 1, the traveler from Tomeka is MOKO, and those from Vasiro are VIRIV, ALOS and RAVOS.
import test_tabs { css, open_tab }
import ../helpers { go_to, hold_up, open_shift }

with test_tabs

test "nonsense signs fill in the length, the letters and their order" {
  tab = open_tab("/")
  go_to(tab, "Tomeka")
  expect tab.count(css(".sheet")) == 0
  tab.click("Find the length")
  tab.click("Hold it up blank")
  expect tab.texts(css(".length")) == ["4 letters"]

  for letter in ["A", "K", "O"] {
    tab.click(css(".tile b", text: letter))
    expect tab.value("Your sign") == letter.repeat(5)
    tab.click("Hold it up")
  }

  expect tab.texts(css(".tile b")) == ["A", "E", "K", "M", "N", "O", "T"]
  expect tab.texts(css(".tile small")) == ["×0", "?", "×1", "?", "?", "×2", "?"]

  for sign in ["OKO", "KM", "TOKO"] { hold_up(tab, sign) }
  expect tab.texts(css(".orders li")) == ["has O…K…O", "no K…M"]
  expect not tab.screen().contains("MOKO")
}

test "a guess is checked against the answers, without giving the name away" {
  tab = open_tab("/")
  go_to(tab, "Tomeka")
  for sign in ["", "OOOOO"] { hold_up(tab, sign) }
  tab.type("Your sign", "TOMEK")
  expect tab.texts(css(".verdict")) == ["TOMEK would have said 5 to a blank sign, not 4."]
  tab.type("Your sign", "MOKA")
  expect tab.texts(css(".verdict")) == ["MOKA would have said 4 to OOOOO, not 3."]
  tab.type("Your sign", "NOTO")
  expect tab.texts(css(".verdict")) == ["NOTO fits every answer so far."]

  // Nonsense isn't a guess, so it gets no verdict.
  tab.type("Your sign", "KKKKK")
  expect tab.count(css(".verdict")) == 0
}

test "the player is told that no consonant follows itself, and such a word gets no verdict" {
  tab = open_tab("/")
  go_to(tab, "Tomeka")
  expect tab.has_text(css(".intro"), "no consonant is the same as the consonant before it")
  hold_up(tab, "TOKO")
  tab.type("Your sign", "NOKO")
  expect tab.texts(css(".verdict")) == ["NOKO fits every answer so far."]
  tab.type("Your sign", "KOKO")
  expect tab.count(css(".verdict")) == 0
}

test "each of three travelers has their own notes" {
  tab = open_tab("/")
  go_to(tab, "Vasiro")
  for sign in ["", "VVVVVV"] { hold_up(tab, sign) }
  expect tab.texts(css(".length")) == ["5 letters", "4 letters", "5 letters"]
  expect tab.texts(css(".tile:disabled small")) == ["×2", "×0", "×1"]
  hold_up(tab, "ALOS")
  expect tab.texts(css(".notes .met")) == ["ALOS"] and tab.count(css(".tiles")) == 2
}

test "each of three travelers has their own orders" {
  tab = open_tab("/")
  go_to(tab, "Vasiro")
  for sign in ["", "VR", "RV"] { hold_up(tab, sign) }
  expect tab.texts(css(".notes h3")) == ["Sun hat", "Beard", "Headphones"]
  expect tab.texts(css("[aria-label='Sun hat'] .orders li")) == ["has V…R", "has R…V"]
  expect tab.texts(css("[aria-label='Beard'] .orders li")) == ["no V…R", "no R…V"]
  expect tab.texts(css("[aria-label='Headphones'] .orders li")) == ["no V…R", "has R…V"]
  expect tab.texts(css(".orders .found")) == ["has V…R", "has R…V", "has R…V"]
}

test "a guess is checked against each waiting traveler's own answers" {
  tab = open_tab("/")
  go_to(tab, "Vasiro")
  for sign in ["", "VR"] { hold_up(tab, sign) }
  tab.type("Your sign", "RAVOS")
  expect tab.texts(css(".verdict")) == [
    "RAVOS would have said 4 to VR, not 3.",
    "RAVOS would have said 5 to a blank sign, not 4.",
    "RAVOS fits every answer so far.",
  ]

  hold_up(tab, "VIRIV")
  tab.type("Your sign", "ALOS")
  expect tab.texts(css(".verdict"))
    == ["ALOS fits every answer so far.", "ALOS would have said 4 to a blank sign, not 5."]
}

test "a run that may be shorter than the name counts nothing until the length is known" {
  tab = open_tab("/")
  go_to(tab, "Vasiro")
  hold_up(tab, "VVVV")
  expect tab.count(css(".tile:disabled")) == 0
  hold_up(tab, "")
  expect tab.texts(css(".tile:disabled small")) == ["×2", "×0", "×1"]
}

// The travelers are RAVO, SIVILO and AVIS. SIVILO's answer of 4 would make it one I, if no name had
// more than five letters.
test "a run that's one letter short of the flight's longest name counts nothing" {
  tab = open_shift(293)
  go_to(tab, "Vasiro")
  hold_up(tab, "IIIII")
  expect tab.count(css(".tile:disabled")) == 0
  hold_up(tab, "IIIIII")
  expect tab.texts(css(".tile:disabled small")) == ["×0", "×2", "×1"]
}
