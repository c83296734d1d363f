// Invents a flight's passenger list, and chooses who on it the driver has come for.
import random { Rng }
import ./flights { Flight }

pub type Passengers { pub readonly list: List<Text>, pub readonly wanted: List<Text> }
  claim every name in @wanted { @list.has(name) }

// The same shift number always gives the same passengers.
pub fn Passengers.new(shift: Int, flight: Flight) -> Passengers {
  var rng = random.stream(shift, Int(flight))
  var invented = Set<Text>()
  while invented.size < flight.listed { invented.add(invent_name(edit rng, flight)) }

  var list = List<Text>()
  for name in invented { list.push(name) }
  list.sort()
  Passengers { wanted: rng.sample(list, flight.travelers), list }
}

// Vowels and consonants take turns, which makes a name easy to say. No consonant follows itself, or
// names would stammer.
fn invent_name(edit rng: Rng, flight: Flight) -> Text {
  var name = "", is_vowel = rng.below(4) == 0, last_consonant: u8? = none
  for _ in 0..rng.between(flight.shortest, flight.longest) {
    kind = if is_vowel { flight.vowels } else { flight.consonants }
    choices = kind.bytes.filter(letter => letter != last_consonant)
    letter = choices[rng.below(choices.size)]
    name.push_char(Char(letter))
    if not is_vowel { last_consonant = letter }
    is_vowel = not is_vowel
  }

  name
}

// Passengers that are chosen by hand. It's none if a wanted name isn't on the list.
pub fn Passengers.chosen(take list: List<Text>, take wanted: List<Text>) -> Passengers? {
  if wanted.all(name => list.has(name)) { Passengers { list, wanted } } else { none }
}
