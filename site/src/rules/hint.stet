// Chooses among offered signs. A crowd is the candidates of one traveler who is still waiting.
import ./clues { Clue, candidates, fits }
import ./distance { distance, fewest }

// How many names in the crowd would still be candidates after this answer.
pub spec fn left_after(sign: [u8], answer: Int, crowd: [Text]) -> Int {
  crowd.count(name => fewest(sign, name) == answer)
}

// The most candidates that the sign could leave, whichever name is the traveler's.
pub fn largest_group(sign: Str, crowd: [Text]) -> Int {
  claim every name in crowd { left_after(sign, fewest(sign, name), crowd) <= result }
  claim if crowd.is_empty() {
    result == 0
  } else {
    any name in crowd { left_after(sign, fewest(sign, name), crowd) == result }
  }

  answers = crowd.map(name => distance(sign, name))
  sizes = without_repeats(answers).map(answer => answers.count(other => other == answer))

  // Leaving out the repeats leaves out no group.
  prove every answer in answers { sizes.has(answers.count(other => other == answer)) }
  sizes.max() else 0
}

internal fn without_repeats<T: Equal + Copy>(items: [T]) -> List<T> {
  claim every item in items { result.has(item) }
  claim every item in result { items.has(item) }

  places = List.filled_by(items.size, at => at)
  places.filter(at => items.find(items[at]) == at).map(at => items[at])
}

// The most candidates that the sign could leave for any one traveler.
pub fn worst_case(sign: Str, crowds: [List<Text>]) -> Int {
  claim every crowd in crowds { largest_group(sign, crowd) <= result }
  claim if crowds.is_empty() {
    result == 0
  } else {
    any crowd in crowds { largest_group(sign, crowd) == result }
  }

  without_repeats(crowds).map(crowd => largest_group(sign, crowd)).max() else 0
}

// Whether the sign could be the name of someone who's waiting.
pub fn is_possible(sign: Text, crowds: [List<Text>]) -> Bool {
  claim result == any crowd in crowds { crowd.has(sign) }

  crowds.any(crowd => crowd.has(sign))
}

// The offered sign with the smallest worst case. A tie goes to a possible name, since only a name
// can finish the round, and after that to the sign that was offered first.
pub fn pick(offered: [Text], crowds: [List<Text>]) -> Text? {
  claim (result is none) == offered.is_empty()
  claim if result is some(best) {
    offered.has(best)
      and every sign in offered { worst_case(best, crowds) <= worst_case(sign, crowds) }
  }

  claim if result is some(best) and not is_possible(best, crowds) {
    every sign in offered {
      if is_possible(sign, crowds) { worst_case(best, crowds) < worst_case(sign, crowds) }
    }
  }

  offered.min_by(sign => (worst_case(sign, crowds), not is_possible(sign, crowds)))
}

// The player is never left with more names than a worst case promised, whoever the traveler is.
pub proof fn keeps_its_promise(list: [Text], clues: [Clue], name: Text, answer: Clue) {
  require list.has(name) and fits(name, clues + [answer])
  claim list.count(other => fits(other, clues + [answer]))
    <= largest_group(answer.sign, candidates(list, clues))

  one_group_is_left(list, clues, answer)
}

internal proof fn one_group_is_left(list: [Text], clues: [Clue], answer: Clue) {
  claim list.count(name => fits(name, clues + [answer]))
    == left_after(answer.sign, answer.edits, list.filter(name => fits(name, clues)))

  if list.last() is some(last) { one_group_is_left(list[..list.size - 1], clues, answer) }
}
