// Invents a flight's passenger list, and chooses who on it the driver has come for.
import random { Rng }
import ./flights { Flight }
import ./sign { Sign, is_sign }

// Only the rules can read who's wanted. The page learns a name from Round.name_of, once it's met.
pub type Passengers { pub readonly list: List<Text>, internal readonly wanted: List<Text> }
  claim every name in @wanted { @list.has(name) }

  // Any name can be held up, so any flight can be finished.
  claim every name in @list { is_sign(name) }

// The same shift number always gives the same passengers.
internal fn Passengers.new(shift: Int, flight: Flight) -> Passengers {
  claim result.list.size == flight.listed and result.list.all_distinct(name => name)
  claim result.wanted.size == flight.travelers and result.wanted.all_distinct(name => name)
  claim every name in result.list { flight.is_spelling(name) }

  var rng = random.stream(shift, Int(flight))
  var invented = Set<Text>()
  while invented.size < flight.listed {
    invariant every name in invented { flight.is_spelling(name) and is_sign(name) }

    invented.add(invent_name(edit rng, flight))
  }

  var list = List<Text>()
  for name in invented { list.push(name) }
  list.sort()
  Passengers { wanted: rng.sample(list, flight.travelers), list }
}

// Vowels and consonants take turns, which makes a name easy to say. No consonant follows itself, or
// names would stammer.
fn invent_name(edit rng: Rng, flight: Flight) -> Text {
  claim flight.is_spelling(result) and is_sign(result)

  var name = "", is_vowel = rng.below(4) == 0, last_consonant: u8? = none
  for size in 0..rng.between(flight.shortest, flight.longest) {
    invariant name.size == size and is_sign(name)
    invariant size == 0 or flight.vowels.has(name[size - 1]) != is_vowel
    invariant if size >= 1 and is_vowel { last_consonant == name[size - 1] }
    invariant if size >= 2 and not is_vowel { last_consonant == name[size - 2] }

    kind = if is_vowel { flight.vowels } else { flight.consonants }
    choices = kind.bytes.filter(letter => letter != last_consonant)
    letter = choices[rng.below(choices.size)]
    prove kind.has(letter)
    prove 'A' <= letter <= 'Z' and flight.vowels.has(letter) == is_vowel
    name.push_char(Char(letter))
    if not is_vowel { last_consonant = letter }
    is_vowel = not is_vowel
  }

  name
}

// Passengers that are chosen by hand. It's none if a name isn't a sign, or a wanted one isn't
// listed.
internal fn Passengers.chosen(take list: List<Text>, take wanted: List<Text>) -> Passengers? {
  if list.any(name => Sign.of(name) is none) { return none }
  if wanted.all(name => list.has(name)) { Passengers { list, wanted } } else { none }
}
