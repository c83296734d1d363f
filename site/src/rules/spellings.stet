// Every word that could be a name on a flight. Nothing here is told which of them are listed.
import ./flights { Flight }

// Each spelling once, in alphabetical order.
pub fn spellings(flight: Flight) -> List<Text> {
  claim every word: Text { result.has(word) == flight.could_have(word) }
  claim result.all_distinct(word => word) and result.is_sorted()

  var found = Set<Text>(), starts: List<Text> = [""]
  for size in 1..=flight.longest {
    starts = lengthen(flight, starts)
    if size < flight.shortest { continue }
    for word in starts { found.add(word) }
  }

  var words = List<Text>()
  for word in found { words.push(word) }
  words.sort()
  words
}

// Each of these starts of a name, with each letter that could come next.
fn lengthen(flight: Flight, starts: [Text]) -> List<Text> {
  alphabet = flight.alphabet()
  var longer = List<Text>()
  for start in starts {
    for letter in alphabet {
      if may_follow(flight, start, letter) { longer.push("{start}{Char(letter)}") }
    }
  }

  longer
}

fn may_follow(flight: Flight, start: [u8], letter: u8) -> Bool {
  last = start.last() else return true
  if flight.vowels.has(letter) { return not flight.vowels.has(last) }
  flight.vowels.has(last) and start.get(start.size - 2) != letter
}
