import ../rules/helpers { small_round }
import ../rules/sign { Sign }

const names: List<Text> = ["ANA", "KIM", "KIRA", "MARA", "MARIO", "MIRA"]

test "a list is laid out alike for any two travelers who have answered alike" {
  signs: List<Sign> = each([], [""], ["KIM"], ["XXXXX", "KIRA"])
  var compared = 0
  for name in names {
    for other_name in names {
      (one, other) = (small_round(["KIM", name], signs), small_round(["KIM", other_name], signs))
      if name == other_name or one.clues(1) != other.clues(1) { continue }
      compared += 1
      for draft in [none, some(name), some(other_name), some("")] {
        expect Sheet(one, draft) == Sheet(other, draft)
      }
    }
  }

  expect compared > 0
}
