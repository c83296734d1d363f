// What nonsense signs give away about a name: its length, its letters and their order.
import ./clues { Clue, fits }
import ./distance { fewest }

pub type Fact = length(Int) | count(letter: u8, times: Int) | order(letters: Text, is_found: Bool)

pub spec fn is_true(fact: Fact, name: [u8]) -> Bool {
  match fact {
    :length(size) => name.size == size
    :count(letter, times) => name.count(other => other == letter) == times
    :order(letters, is_found) => appear_in_order(letters, name) == is_found
  }
}

// Whether the name has these letters in this order, with or without others between them.
pub spec fn appear_in_order(letters: [u8], name: [u8]) -> Bool {
  if letters.size == 0 { return true }
  if name.size == 0 { return false }
  (n, m) = (letters.size, name.size)
  appear_in_order(letters, name[..m - 1])
    or (letters[n - 1] == name[m - 1] and appear_in_order(letters[..n - 1], name[..m - 1]))
}

// No name on the flight has more than `longest` letters.
pub fn deduce(clues: [Clue], longest: Int) -> List<Fact> {
  claim every name: List<u8> {
    if fits(name, clues) and name.size <= longest {
      every fact in result { is_true(fact, name) }
    }
  }

  length = clues.first_where(clue => clue.sign.is_empty())?.edits
  clues.filter_map(clue => meaning(clue, length, longest))
}

fn meaning(clue: Clue, length: Int?, longest: Int) -> Fact? {
  claim every name: List<u8> {
    if fewest(clue.sign, name) == clue.edits
        and name.size <= longest
        and (length is none or length == name.size)
        and result is some(fact) {
      is_true(fact, name)
    }
  }

  sign = clue.sign.bytes
  first = sign.first() else return Fact.length(clue.edits)
  is_run = sign.all(letter => letter == first)
  prove every name: List<u8> {
    if is_run { fewest(sign, name) == run_distance(first, sign.size, name) }
  } by {
    run_counts_its_letter(sign, first, name)
  }

  prove every name: List<u8> {
    appear_in_order(sign, name) == (fewest(sign, name) == name.size - sign.size)
  } by {
    only_insertions_keep_order(sign, name)
  }

  if is_run and sign.size >= longest { return Fact.count(first, sign.size - clue.edits) }
  size = try length
  matched = max(sign.size, size) - clue.edits
  if is_run and matched < sign.size { return Fact.count(first, matched) }
  if sign.size >= size { return none }
  Fact.order(clue.sign, matched == sign.size)
}

// Each of the name's copies of the letter saves one edit, until the run is used up.
spec fn run_distance(letter: u8, size: Int, name: [u8]) -> Int {
  max(size, name.size) - min(size, name.count(other => other == letter))
}

proof fn run_counts_its_letter(run: [u8], letter: u8, name: [u8]) {
  require every other in run { other == letter }
  claim fewest(run, name) == run_distance(letter, run.size, name)

  if run.size > 0 and name.size > 0 {
    run_counts_its_letter(run[..run.size - 1], letter, name)
    run_counts_its_letter(run, letter, name[..name.size - 1])
    run_counts_its_letter(run[..run.size - 1], letter, name[..name.size - 1])
  }
}

proof fn only_insertions_keep_order(sign: [u8], name: [u8]) {
  claim appear_in_order(sign, name) == (fewest(sign, name) == name.size - sign.size)

  if sign.size > 0 and name.size > 0 {
    only_insertions_keep_order(sign, name[..name.size - 1])
    only_insertions_keep_order(sign[..sign.size - 1], name[..name.size - 1])
  }
}
