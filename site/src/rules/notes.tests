import ./distance { distance }

fn notes_on_moko(signs: List<Text>) -> Notes {
  Notes(:noon, signs.map(sign => Clue { sign, edits: distance(sign, "MOKO") }))
}

fn boxes(notes: Notes) -> List<Text> { notes.places().map(letters => letters.utf8_lossy()) }

test "before any sign, every spelling fits and nothing is settled" {
  notes = notes_on_moko([])
  expect notes.fitting.size == 864 and notes.shortlist().is_empty()
  expect notes.length() is none and notes.places().is_empty()
  expect notes.count('O') == Count { least: 0, most: 3 }
  expect notes.count('K') == Count { least: 0, most: 2 }
}

test "two answers together can settle what neither does alone" {
  expect notes_on_moko([each("TOKO", "NOKO")]).length() is none
  notes = notes_on_moko(["TOKO", "NOKO"])
  expect notes.shortlist() == ["MOKO"] and notes.length() == 4
  expect boxes(notes) == ["M", "O", "K", "O"] and notes.count('O') == Count { least: 2, most: 2 }
}

test "a place has just the letters that some spelling has there" {
  expect boxes(notes_on_moko(["MK"])) == ["AEMO", "AEMO", "AEKO", "AEKO"]
}

test "eight spellings are listed, and nine aren't" {
  nine = notes_on_moko(["TOKO", "OOOOO"])
  expect nine.fitting.size == 9 and nine.shortlist().is_empty()
  expect notes_on_moko(["TOKO", "OOOOO", "TMK"]).shortlist().size == 8
}

test "a short sign means nothing for the order until the length is settled, by whichever signs" {
  expect notes_on_moko(["TM"]).orders().is_empty()
  expect notes_on_moko(["TM", "MK"]).orders()
    == [Order { letters: "TM", is_found: false }, Order { letters: "MK", is_found: true }]
}
