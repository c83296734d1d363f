import ./helpers { small_round }
import ./sign { Sign }

fn facts_about_mara(signs: List<Sign>) -> List<Fact> {
  deduce(small_round(["MARA"], signs).clues(0), 5)
}

expect facts_about_mara([]).is_empty()
expect facts_about_mara([""]) == [:length(4)]
expect facts_about_mara(["AAAAA", "KKKKKKK"]) == [:count('A', 2), :count('K', 0)]

// A short sign means little until the length is known, which may be later.
expect facts_about_mara(["MR", "RR"]).is_empty()
expect facts_about_mara(["MR", "RR", ""]) == [:order("MR", true), :count('R', 1), :length(4)]
expect facts_about_mara(["", "RM"]) == [:length(4), :order("RM", false)]

// Two As on the sign can't tell two in the name from three.
expect facts_about_mara(["", "AA"]) == [:length(4), :order("AA", true)]
expect facts_about_mara(["", "MIRA", "MARIO"]) == [:length(4)]
