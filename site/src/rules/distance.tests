expect distance("KITTEN", "SITTING") == 3
expect distance("MARA", "MARA") == 0
expect distance("", "MARA") == 4
expect distance("MARA", "") == 4
expect distance("", "") == 0

// Swapping two letters isn't an edit of its own.
expect distance("MAAR", "MARA") == 2

// A shift is one deletion and one insertion, though no letter is in its place.
expect distance("ALAMO", "KALAM") == 2

type Letter = a | b | c

fn spelled(letters: [Letter]) -> List<u8> {
  letters[..min(letters.size, 4)].map(letter => letter.name[0])
}

// Finds the answer with no recurrence, by trying every edit of every word that's been reached.
fn searched(sign: [u8], name: [u8]) -> Int {
  var reached = Set<List<u8>>(), edits = 0
  reached.add(concat([sign]))
  while not reached.has(concat([name])) {
    for word in copy reached {
      for at in 0..=word.size {
        rest = word[min(at + 1, word.size)..]
        reached.add(concat([word[..at], rest]))
        for letter in ["a", "b", "c"] {
          reached.add(concat([word[..at], letter, rest]))
          reached.add(concat([word[..at], letter, word[at..]]))
        }
      }
    }

    edits += 1
  }

  edits
}

test "agrees with a search of every edit" (sign: List<Letter>, name: List<Letter>) {
  expect distance(spelled(sign), spelled(name)) == searched(spelled(sign), spelled(name))
}
