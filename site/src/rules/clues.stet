// What the answers say about the passenger list. Nothing here is told who the traveler is.
import ./distance { distance, fewest }

// A sign, and what one traveler said to it.
pub data Clue { sign: Text, edits: Int }

// Whether a traveler with this name would have given every one of these answers.
pub spec fn fits(name: [u8], clues: [Clue]) -> Bool {
  every clue in clues { fewest(clue.sign, name) == clue.edits }
}

// The first answer that a traveler with this name wouldn't have given.
pub fn objection(name: Str, clues: [Clue]) -> Clue? {
  claim (result is none) == fits(name, clues)
  claim if result is some(clue) { clues.has(clue) and fewest(clue.sign, name) != clue.edits }

  clues.first_where(clue => distance(clue.sign, name) != clue.edits)
}

pub fn candidates(list: [Text], clues: [Clue]) -> List<Text> {
  claim result == list.filter(name => fits(name, clues))

  list.filter(name => objection(name, clues) is none)
}
