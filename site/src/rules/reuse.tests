import ./distance { distance }

fn answers_of(name: Str, signs: List<Text>) -> List<Clue> {
  signs.map(sign => Clue { sign, edits: distance(sign, name) })
}

test "earlier notes change nothing, even if they're on other answers or another flight" {
  earlier = each(
    Notes(:noon, answers_of("MOKO", ["TOKO"])),
    Notes(:noon, answers_of("MOKO", ["TOKO", "OOOOO"])),
    Notes(:noon, answers_of("MOKO", ["TOKO", "OOOOO", "TMK"])),
    Notes(:noon, [Clue { sign: "TOKO", edits: 2 }]),
    Notes(:midnight, []),
  )
  clues = answers_of("MOKO", ["TOKO", "OOOOO"])
  expect notes_on_each(:noon, [clues], [earlier]) == [Notes(:noon, clues)]
}

// All three have four letters, and then AKAM parts from the other two before they part themselves.
test "travelers who answer alike for a while still get their own notes" {
  answers = ["MOKO", "AKAM", "NOTO"].map(name => answers_of(name, ["", "OOOOO", "KKKKK"]))
  expect notes_on_each(:noon, answers, []) == answers.map(clues => Notes(:noon, clues))
}
