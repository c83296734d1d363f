import ./helpers { small_round }

expect stars(small_round(["KIM"], ["ANA"]), 2).is_empty()
expect stars(small_round(["KIM"], ["ANA", "KIM"]), 2) == [:everyone_met, :within_par, :no_hints]
expect stars(small_round(["KIM"], ["ANA", "KIM"]), 1) == [:everyone_met, :no_hints]

test "a hint costs its own star, and no other" {
  var round = small_round(["KIM"])
  round.take_hint()
  round.hold_up("KIM")
  expect stars(round, 1) == [:everyone_met, :within_par]
}
