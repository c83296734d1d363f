import ./helpers { small_round }

// The lemmas would say nothing if no two rounds were alike.
test "different travelers can give the same answers, until a sign tells them apart" {
  claim same_answers_list_and_hints(
    small_round(["KIM", "MARA"], ["KIM"]),
    small_round(["KIM", "MARIO"], ["KIM"]),
  )
  claim not same_answers_list_and_hints(small_round(["MARA"], [""]), small_round(["MARIO"], [""]))
}
