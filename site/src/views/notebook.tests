// In shift 1, the traveler from Tomeka is MOKO, and those from Vasiro are VIRIV, ALOS and RAVOS.
import test_tabs { css, open_tab }
import ../helpers { ask_to_start, go_to, hold_up, line, open_after, open_save, open_shift }
import ../rules/shift { Shift, ShiftNumber }

with test_tabs

test "before any sign, every spelling fits, and the tiles give each letter's least and most" {
  tab = open_after("Tomeka", [])
  expect line(tab, ".total") == "864 spellings fit"
  expect line(tab, ".tile > *") == "A 0–3 E 0–3 K 0–2 M 0–2 N 0–2 O 0–3 T 0–2"
  expect tab.count(css(".length, .places, .spelling, .tile:disabled")) == 0
  go_to(tab, "Vasiro")
  expect tab.texts(css(".total")) == List.filled(3, "2,808 spellings fit")
  expect tab.count(css(".length, .places, .spelling, .tile:disabled")) == 0
}

test "two near misses leave one spelling, which can be picked, rubbed out and held up" {
  tab = open_after("Tomeka", ["TOKO"])
  expect line(tab, ".total") == "14 spellings fit" and tab.count(css(".length")) == 0
  hold_up(tab, "NOKO")
  expect line(tab, ".length, .total, .spelling") == "4 letters 1 spelling fits MOKO"
  expect line(tab, ".places .settled b") == "M O K O" and tab.count(css(".tile:disabled")) == 7

  tab.click("MOKO")
  tab.press("backspace")
  expect tab.value("Your sign") == "MOK"
  tab.click("MOKO")
  tab.press("enter")
  expect tab.attribute(css(".board .stars"), "aria-label") == "3 of 3 stars"
}

test "one short sign can settle the length, counts and an order, and a reload shows the same" {
  tab = open_after("Tomeka", ["MK"])
  for _ in 0..2 {
    expect line(tab, ".length, .total, .spelling") == "4 letters 18 spellings fit"
    expect line(tab, ".tile > *") == "A 0–2 E 0–2 K ×1 M ×1 N ×0 O 0–2 T ×0"
    expect line(tab, ".places b") == "AEMO AEMO AEKO AEKO" and tab.count(css(".settled")) == 0
    expect line(tab, ".orders li") == "has M…K"
    tab.reload()
  }
}

test "a count that follows from other answers can't be pressed, and unlisted spellings are shown" {
  tab = open_after("Tomeka", ["", "OOOOO"])
  expect line(tab, ".total") == "24 spellings fit"
  expect line(tab, ".tile:disabled > *") == "A ×0 E ×0 O ×2"
  for sign in ["KKKKK", "MMMMM"] { hold_up(tab, sign) }
  expect line(tab, ".spelling") == "KOMO MOKO OKOM OMOK"
  expect not Shift(1).round(:noon).passengers.list.has("OKOM")
}

// test/sealed_list.py compares all of these three notebooks' HTML.
test "the notebook shows the same spellings, whichever of them are on the sealed list" {
  (number, listed) = each((1, "KOMO MOKO OMOK"), (209, "MOKO"), (321, "MOKO OKOM OMOK"))
  tab = open_shift(number)
  go_to(tab, "Tomeka")
  for sign in ["", "OOOOO", "KKKKK", "MMMMM"] { hold_up(tab, sign) }
  expect tab.texts(css(".sign-log .answer")).reversed() == ["4", "3", "4", "4"]
  shown = tab.texts(css(".spelling"))
  expect shown == ["KOMO", "MOKO", "OKOM", "OMOK"]
  list = Shift(ShiftNumber(number)).round(:noon).passengers.list
  expect shown.filter(word => list.has(word)).join(" ") == listed
}

test "eight spellings are shown and nine aren't, with no boxes while their lengths differ" {
  tab = open_after("Tomeka", ["TOKO", "OOOOO"])
  expect line(tab, ".total, .spelling") == "9 spellings fit"
  hold_up(tab, "TMK")
  expect line(tab, ".spelling") == "ATOKO ETOKO MOKO NOKO TOKOM TOKON TOKOT TONO"
  expect tab.count(css(".length, .places, .orders li")) == 0
}

const vasiro_signs: [Str] = ["", "AAAAAA", "IIIIII", "LLLLLL", "RRRRRR", "SSSSSS", "VA"]

test "each of three travelers has their own spellings, until they're met" {
  tab = open_after("Vasiro", vasiro_signs)
  expect line(tab, "[aria-label='Sun hat'] .spelling")
    == "IRIVO IROVI IVIRO IVORI ORIVI OVIRI VIRIV"
  expect line(tab, "[aria-label='Sun hat'] .tile:enabled > *") == "O 0–1 V 1–2"
  expect line(tab, "[aria-label='Beard'] .spelling") == "ALOS ASOL"
  expect line(tab, "[aria-label='Beard'] .places b") == "A LS O LS"
  expect line(tab, "[aria-label='Beard'] .settled b") == "A O"
  expect line(tab, "[aria-label='Headphones'] .spellings > *") == "10 spellings fit"

  hold_up(tab, "VIRIV")
  expect line(tab, "[aria-label='Sun hat'] :is(h3, .met)") == "Sun hat VIRIV"
  expect tab.count(css("[aria-label='Sun hat'] > :not(header)")) == 0
  expect line(tab, "[aria-label='Beard'] .spelling") == "ALOS ASOL"
  expect line(tab, "[aria-label='Headphones'] .spelling") == "ORASO OROSA OSARO OSORA RAVOS SAVOR"
}

test "a screen reader gets each tile's count and each place's letters in words" {
  tab = open_after("Vasiro", vasiro_signs)
  for label in ["I, exactly 2 times", "O, 0 to 1 time", "V, 1 to 2 times"] {
    expect tab.count(css("[aria-label='Sun hat'] [aria-label='{label}']")) == 1
  }

  expect tab.texts(css("[aria-label='Beard'] .places li > :not([aria-hidden])"))
    == ["Place 1 is A", "Place 2 is L or S", "Place 3 is O", "Place 4 is L or S"]
}

test "a save from before the notebook had spellings opens with them" {
  tab = open_save(
    `{"number":1,"log":[{"flight":"noon","move":{"hold_up":"TOKO"}},`
      + `{"flight":"noon","move":"take_hint"},{"flight":"noon","move":{"hold_up":"NOKO"}}]}`
  )
  expect line(tab, ".total, .spelling") == "1 spelling fits MOKO"
}

test "nonsense signs fill in the length, the letters and their order" {
  tab = open_after("Tomeka", [])
  expect tab.count(css(".sheet")) == 0
  tab.click("Find the length")
  tab.click("Hold it up blank")
  expect tab.texts(css(".length")) == ["4 letters"]

  for letter in ["A", "K", "O"] {
    tab.click(css(".tile b", text: letter))
    expect tab.value("Your sign") == letter.repeat(5)
    tab.click("Hold it up")
  }

  expect tab.texts(css(".tile b")) == ["A", "E", "K", "M", "N", "O", "T"]
  expect tab.texts(css(".tile small")) == ["×0", "×0", "×1", "0–1", "0–1", "×2", "0–1"]

  for sign in ["OKO", "KM", "TOKO"] { hold_up(tab, sign) }
  expect tab.texts(css(".orders li")) == ["has O…K…O", "no K…M"]
  expect line(tab, ".spelling") == "MOKO NOKO"
}

test "a guess is checked against the answers, without giving the name away" {
  tab = open_after("Tomeka", ["", "OOOOO"])
  tab.type("Your sign", "TOMEK")
  expect tab.texts(css(".verdict")) == ["TOMEK would have said 5 to a blank sign, not 4."]
  tab.type("Your sign", "MOKA")
  expect tab.texts(css(".verdict")) == ["MOKA would have said 4 to OOOOO, not 3."]
  tab.type("Your sign", "NOTO")
  expect tab.texts(css(".verdict")) == ["NOTO fits every answer so far."]

  // Nonsense isn't a guess, so it gets no verdict.
  tab.type("Your sign", "KKKKK")
  expect tab.count(css(".verdict")) == 0
}

test "the player is told that no consonant follows itself, and such a word gets no verdict" {
  tab = open_after("Tomeka", [])
  expect tab.has_text(css(".intro"), "no consonant is the same as the consonant before it")
  hold_up(tab, "TOKO")
  tab.type("Your sign", "NOKO")
  expect tab.texts(css(".verdict")) == ["NOKO fits every answer so far."]
  tab.type("Your sign", "KOKO")
  expect tab.count(css(".verdict")) == 0
}

test "each of three travelers has their own notes" {
  tab = open_after("Vasiro", ["", "VVVVVV"])
  expect tab.texts(css(".length")) == ["5 letters", "4 letters", "5 letters"]
  expect tab.texts(css(".tile:disabled small")) == ["×2", "×0", "×1"]
  hold_up(tab, "ALOS")
  expect tab.texts(css(".notes .met")) == ["ALOS"] and tab.count(css(".tiles")) == 2
}

test "each of three travelers has their own orders" {
  tab = open_after("Vasiro", ["", "VR", "RV"])
  expect tab.texts(css(".notes h3")) == ["Sun hat", "Beard", "Headphones"]
  expect tab.texts(css("[aria-label='Sun hat'] .orders li")) == ["has V…R", "has R…V"]
  expect tab.texts(css("[aria-label='Beard'] .orders li")) == ["no V…R", "no R…V"]
  expect tab.texts(css("[aria-label='Headphones'] .orders li")) == ["no V…R", "has R…V"]
  expect tab.texts(css(".orders .found")) == ["has V…R", "has R…V", "has R…V"]
}

test "a guess is checked against each waiting traveler's own answers" {
  tab = open_after("Vasiro", ["", "VR"])
  tab.type("Your sign", "RAVOS")
  expect tab.texts(css(".verdict")) == [
    "RAVOS would have said 4 to VR, not 3.",
    "RAVOS would have said 5 to a blank sign, not 4.",
    "RAVOS fits every answer so far.",
  ]

  hold_up(tab, "VIRIV")
  tab.type("Your sign", "ALOS")
  expect tab.texts(css(".verdict"))
    == ["ALOS fits every answer so far.", "ALOS would have said 4 to a blank sign, not 5."]
}

test "a run that may be shorter than the name counts nothing until the length is known" {
  tab = open_after("Vasiro", ["VVVV"])
  expect tab.count(css(".tile:disabled")) == 0
  hold_up(tab, "")
  expect tab.texts(css(".tile:disabled small")) == ["×2", "×0", "×1"]
}

// The travelers are RAVO, SIVILO and AVIS. SIVILO's answer of 4 would make it one I, if no name had
// more than five letters.
test "a run that's one letter short of the flight's longest name counts nothing" {
  tab = open_shift(293)
  go_to(tab, "Vasiro")
  hold_up(tab, "IIIII")
  expect tab.count(css(".tile:disabled")) == 0
  hold_up(tab, "IIIIII")
  expect tab.texts(css(".tile:disabled small")) == ["×0", "×2", "×1"]
}

const first_tip = "Length. A blank sign needs one edit for each letter."

test "the tips fold away after a flight's first sign, and stay open if they're opened again" {
  tab = open_after("Tomeka", [])
  tab.click(css("#hint"))
  tab.click("Close")
  expect tab.is_visible(first_tip)
  hold_up(tab, "TOKO")
  expect not tab.is_visible(first_tip)
  tab.reload()
  expect not tab.is_visible(first_tip)

  tab.click("Tips")
  hold_up(tab, "NOKO")
  expect tab.is_visible(first_tip)
  go_to(tab, "Vasiro")
  expect tab.is_visible(first_tip)
  go_to(tab, "Tomeka")
  expect not tab.is_visible(first_tip)
}

test "tips that were closed and opened by hand still fold at the first sign" {
  tab = open_after("Tomeka", [])
  tab.click("Tips")
  tab.type("Your sign", "TOKO")
  expect not tab.is_visible(first_tip)
  tab.click("Tips")
  expect tab.is_visible(first_tip)
  tab.click("Hold it up")
  expect not tab.is_visible(first_tip)
}

test "the notebook follows another tab's signs, and starts again with its new shift" {
  first = open_after("Tomeka", ["TOKO"])
  second = open_tab("/")
  hold_up(second, "NOKO")
  expect line(first, ".total, .spelling") == "1 spelling fits MOKO"

  ask_to_start(second, 2)
  second.click("Clear it and start shift 2")
  expect line(first, ".total") == "864 spellings fit" and first.is_visible(first_tip)
}
