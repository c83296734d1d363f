// Every word that could be a name on a flight. Nothing here is told which of them are listed.
import ./flights { Flight }
import ./lists { sorted_list }

// Each spelling once, in alphabetical order.
pub fn spellings(flight: Flight) -> List<Text> {
  claim every word: Text { result.has(word) == flight.is_spelling(word) }
  claim result.all_distinct(word => word) and result.is_sorted()

  var found = Set<Text>(), starts: List<Text> = [""]
  for size in 0..flight.longest {
    // Names grow a letter at a time.
    invariant are_all_starts(flight, size, starts)

    // Every spelling that's no longer than this has been found.
    invariant every word: Text {
      found.has(word) == (flight.is_spelling(word) and word.size <= size)
    }

    starts = lengthen(flight, size, starts)
    if size + 1 < flight.shortest { continue }
    for at, start in starts {
      invariant every word in found { flight.is_spelling(word) and word.size <= size + 1 }
      invariant every word: Text {
        if flight.is_spelling(word) and word.size <= size { found.has(word) }
      }

      invariant every i in 0..at { found.has(starts[i]) }

      found.add(start)
    }
  }

  sorted_list(found)
}

// Whether a word keeps every rule of the flight's names, apart from their lengths.
spec fn starts_a_spelling(flight: Flight, word: [u8]) -> Bool {
  (every letter in word { flight.consonants.has(letter) or flight.vowels.has(letter) })
    and (every at in 1..word.size {
      flight.vowels.has(word[at]) != flight.vowels.has(word[at - 1])
    })
    and every at in 2..word.size { flight.vowels.has(word[at]) or word[at] != word[at - 2] }
}

spec fn are_all_starts(flight: Flight, size: Int, starts: [Text]) -> Bool {
  (every start in starts { start.size == size and starts_a_spelling(flight, start) })
    and every word: List<u8> {
      if word.size == size and starts_a_spelling(flight, word) {
        any start in starts { start.bytes == word }
      }
    }
}

// Each of these starts of a name, with each letter that could come next.
fn lengthen(flight: Flight, size: Int, starts: [Text]) -> List<Text> {
  proved require size >= 0 and are_all_starts(flight, size, starts)
  claim are_all_starts(flight, size + 1, result)

  longer = starts.flat_map(start => continuations(flight, start))
  prove every word: List<u8> {
    if word.size == size + 1 and starts_a_spelling(flight, word) {
      any next in longer { next.bytes == word }
    }
  } by {
    if word.size == size + 1 and starts_a_spelling(flight, word) {
      prove starts_a_spelling(flight, word[..size])
    }
  }

  longer
}

fn continuations(flight: Flight, start: Str) -> List<Text> {
  claim if starts_a_spelling(flight, start) {
    every word in result {
      word.size == start.size + 1 and starts_a_spelling(flight, word)
    }
  }

  claim every word: List<u8> {
    if word.size == start.size + 1
        and word[..start.size] == start.bytes
        and starts_a_spelling(flight, word) {
      any next in result { next.bytes == word }
    }
  }

  letters = flight.alphabet().filter(letter => may_follow(flight, start, letter))
  words = letters.map(letter => "{start}{Char(letter)}")
  prove every word: List<u8> {
    if word.size == start.size + 1
        and word[..start.size] == start.bytes
        and starts_a_spelling(flight, word) {
      letters.has(word[start.size]) and word == start.bytes + [word[start.size]]
    }
  }

  words
}

fn may_follow(flight: Flight, start: [u8], letter: u8) -> Bool {
  last = start.last() else return true
  if flight.vowels.has(letter) { return not flight.vowels.has(last) }
  flight.vowels.has(last) and start.get(start.size - 2) != letter
}
