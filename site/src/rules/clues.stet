// What the answers say about the passenger list. Nothing here is told who the traveler is.
import ./distance { distance, fewest }

// A sign, and what one traveler said to it.
pub data Clue { sign: Text, edits: Int }

// Whether a traveler with this name would have given every one of these answers.
pub spec fn fits(name: [u8], clues: [Clue]) -> Bool {
  every clue in clues { fewest(clue.sign, name) == clue.edits }
}

// The first answer that a traveler with this name wouldn't have given.
pub fn objection(name: Str, clues: [Clue]) -> Clue? {
  claim (result is none) == fits(name, clues)
  claim if result is some(clue) { clues.has(clue) and fewest(clue.sign, name) != clue.edits }

  clues.first_where(clue => distance(clue.sign, name) != clue.edits)
}

pub fn candidates(list: [Text], clues: [Clue]) -> List<Text> {
  claim result == list.filter(name => fits(name, clues))

  list.filter(name => objection(name, clues) is none)
}

// How many names are left after each answer. Each answer sifts only what the last one left.
pub fn narrowing(list: [Text], clues: [Clue]) -> List<Int> {
  claim result.size == clues.size
  claim every turn, count in result { count == list.count(name => fits(name, clues[..turn + 1])) }

  var left = candidates(list, []), counts = List<Int>()
  for turn in 0..clues.size {
    invariant left == list.filter(name => fits(name, clues[..turn]))

    proof sifts_in_stages(list, clues[..turn + 1], turn)
    left = candidates(left, clues[turn..turn + 1])
    counts.push(left.size)
  }

  counts
}

pub proof fn sifts_in_stages(words: [Text], clues: [Clue], done: Int) {
  require 0 <= done <= clues.size
  claim words.filter(word => fits(word, clues[..done])).filter(word => fits(word, clues[done..]))
    == words.filter(word => fits(word, clues))

  if words.size > 0 { sifts_in_stages(words[..words.size - 1], clues, done) }
}
