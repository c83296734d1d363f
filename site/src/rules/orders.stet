// What a short sign gives away about the order of a name's letters, once its length is known.
import ./clues { Clue }
import ./distance { fewest }

pub data Order { letters: Text, is_found: Bool }

// Whether the name has these letters in this order, with or without others between them.
pub spec fn appear_in_order(letters: [u8], name: [u8]) -> Bool {
  if letters.size == 0 { return true }
  if name.size == 0 { return false }
  (n, m) = (letters.size, name.size)
  appear_in_order(letters, name[..m - 1])
    or (letters[n - 1] == name[m - 1] and appear_in_order(letters[..n - 1], name[..m - 1]))
}

pub fn order_in(clue: Clue, length: Int) -> Order? {
  claim every name: List<u8> {
    if fewest(clue.sign, name) == clue.edits and name.size == length and result is some(order) {
      order.letters == clue.sign and order.is_found == appear_in_order(clue.sign, name)
    }
  }

  sign = clue.sign.bytes
  if sign.is_empty() or sign.size >= length { return none }
  prove every name: List<u8> {
    appear_in_order(sign, name) == (fewest(sign, name) == name.size - sign.size)
  } by {
    only_insertions_keep_order(sign, name)
  }

  // A run of one letter that isn't found has counted that letter, and its tile says so.
  is_found = clue.edits == length - sign.size
  if not is_found and sign.all(letter => letter == sign[0]) { return none }
  Order { letters: clue.sign, is_found }
}

proof fn only_insertions_keep_order(sign: [u8], name: [u8]) {
  claim appear_in_order(sign, name) == (fewest(sign, name) == name.size - sign.size)

  if sign.size > 0 and name.size > 0 {
    only_insertions_keep_order(sign, name[..name.size - 1])
    only_insertions_keep_order(sign[..sign.size - 1], name[..name.size - 1])
  }
}
