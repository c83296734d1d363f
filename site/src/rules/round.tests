import ./helpers { small_round }

fn answers(round: Round, traveler: Int) -> List<Int> {
  round.clues(traveler).map(clue => clue.edits)
}

test "each answer crosses off the names that would have got another" {
  expect small_round(["MARA"]).candidates(0).size == 6
  expect small_round(["MARA"], [""]).candidates(0) == ["KIRA", "MARA", "MIRA"]
  expect small_round(["MARA"], ["", "KIRA"]).candidates(0) == ["MARA"]
}

test "knowing the name isn't enough, and it has to be held up" {
  expect not small_round(["MARA"], ["", "KIRA"]).is_over()
  expect small_round(["MARA"], ["", "KIRA", "MARA"]).is_over()
}

test "three travelers answer the same sign, until each is met" {
  round = small_round(["MARA", "KIM", "MARIO"], ["MIRA", "KIM", "ANA"])
  expect answers(round, 0) == [1, 4, 2]
  expect answers(round, 1) == [3, 0]
  expect answers(round, 2) == [3, 4, 4]
  expect round.waiting() == [0, 2] and not round.is_over()
}

test "a repeated sign, and one after the end, aren't counted" {
  expect small_round(["KIM"], ["ANA", "ANA", "KIM", "MIRA"]).signs == ["ANA", "KIM"]
}

test "a hint is counted once for each sign, and not after the end" {
  var round = small_round(["KIM"])
  for sign in List<Sign>() + ["ANA", "KIM", "MIRA"] {
    round.take_hint()
    round.take_hint()
    round.hold_up(sign)
  }

  expect round.hints == [0, 1]
}
