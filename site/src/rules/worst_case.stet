// The sums behind a sign's worst case, which the hint and the forecast share. `words` is all that
// still fits one waiting traveler, whether those are listed names or spellings, and `fitting` has
// such a list for each of them.
import ./clues { Clue, candidates, fits }
import ./distance { distance, fewest }
import ./lists { without_repeats }

// How many of the words would still fit after this answer.
pub spec fn left_after(sign: [u8], answer: Int, words: [Text]) -> Int {
  words.count(word => fewest(sign, word) == answer)
}

// The most words that the sign could leave, whichever of them is the traveler's name.
pub fn largest_group(sign: Str, words: [Text]) -> Int {
  claim every word in words { left_after(sign, fewest(sign, word), words) <= result }
  claim if words.is_empty() {
    result == 0
  } else {
    any word in words { left_after(sign, fewest(sign, word), words) == result }
  }

  answers = words.map(word => distance(sign, word))
  sizes = without_repeats(answers).map(answer => answers.count(other => other == answer))

  // Leaving out the repeats leaves out no group.
  prove every answer in answers { sizes.has(answers.count(other => other == answer)) }
  sizes.max() else 0
}

// The most words that the sign could leave for any one traveler.
pub fn worst_case(sign: Str, fitting: [List<Text>]) -> Int {
  claim every words in fitting { largest_group(sign, words) <= result }
  claim if fitting.is_empty() {
    result == 0
  } else {
    any words in fitting { largest_group(sign, words) == result }
  }

  without_repeats(fitting).map(words => largest_group(sign, words)).max() else 0
}

// Whether the sign could be the name of someone who's waiting.
pub fn is_possible(sign: Text, fitting: [List<Text>]) -> Bool {
  claim result == any words in fitting { words.has(sign) }

  fitting.any(words => words.has(sign))
}

// The player is never left with more names than a worst case promised, whoever the traveler is.
pub proof fn keeps_its_promise(list: [Text], clues: [Clue], name: Text, answer: Clue) {
  require list.has(name) and fits(name, clues + [answer])
  claim list.count(other => fits(other, clues + [answer]))
    <= largest_group(answer.sign, candidates(list, clues))

  one_group_is_left(list, clues, answer)
}

internal proof fn one_group_is_left(list: [Text], clues: [Clue], answer: Clue) {
  claim list.count(name => fits(name, clues + [answer]))
    == left_after(answer.sign, answer.edits, list.filter(name => fits(name, clues)))

  if list.last() is some(last) { one_group_is_left(list[..list.size - 1], clues, answer) }
}
