import ./helpers { small_round }

// The lemmas would say nothing if a round sounded like no other.
test "different travelers can sound alike, until an answer tells them apart" {
  claim sound_alike(small_round(["KIM", "MARA"], ["KIM"]), small_round(["KIM", "MARIO"], ["KIM"]))
  claim not sound_alike(small_round(["MARA"], [""]), small_round(["MARIO"], [""]))
}
