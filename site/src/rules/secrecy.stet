// Proves that a traveler tells only the number. None of this is built into the page.
// package.stet lists what the page may ask, and each new question about a round belongs here too.
import ./edits { zero_means_same }
import ./flights { Flight }
import ./notes { Notes }
import ./round { Round }
import ./sorting { pools }
import ./stars { stars }

// Two rounds with the same signs and answers. Their travelers may be different people.
pub spec fn same_answers(one: Round, other: Round) -> Bool {
  one.passengers.wanted.size == other.passengers.wanted.size
    and one.signs == other.signs
    and every traveler in 0..one.passengers.wanted.size {
      one.clues(traveler) == other.clues(traveler)
    }
}

// All that the player could know of them is the same.
pub spec fn same_answers_list_and_hints(one: Round, other: Round) -> Bool {
  same_answers(one, other)
    and one.passengers.list == other.passengers.list
    and one.hints == other.hints
}

// Nothing that the page can ask about a traveler tells two such rounds apart.
pub proof fn a_traveler_tells_only_the_number(one: Round, other: Round, traveler: Int) {
  require same_answers_list_and_hints(one, other) and 0 <= traveler < one.passengers.wanted.size
  claim one.has_met(traveler) == other.has_met(traveler)
  claim one.name_of(traveler) == other.name_of(traveler)
  claim one.candidates(traveler) == other.candidates(traveler)
  claim one.names_left(traveler) == other.names_left(traveler)

  met_alike(one, other, traveler)

  // Either round may be the one in which they've been met.
  met_alike(other, one, traveler)
}

// Nor does anything that it can ask about the whole round, even a hint.
pub proof fn a_round_tells_only_the_numbers(one: Round, other: Round, flight: Flight) {
  require same_answers_list_and_hints(one, other)
  claim one.travelers() == other.travelers() and one.waiting() == other.waiting()
  claim one.is_over() == other.is_over() and one.names_met() == other.names_met()
  claim one.waiting_candidates() == other.waiting_candidates() and pools(one) == pools(other)
  claim one.has_hint() == other.has_hint() and one.hint(flight) == other.hint(flight)
  claim if flight.access == :open {
    every sign: Text {
      one.forecast(sign, flight, []) == other.forecast(sign, flight, [])
    }
  }

  claim stars(one, flight.par) == stars(other, flight.par)

  prove every traveler, name in one.passengers.wanted {
    other_name = other.passengers.wanted[traveler]
    (name == other_name or not (one.signs.has(name) or one.signs.has(other_name)))
      and one.candidates(traveler) == other.candidates(traveler)
  } by {
    a_traveler_tells_only_the_number(one, other, traveler)
  }

  filter_same(
    one.travelers(),
    traveler => not one.has_met(traveler),
    traveler => not other.has_met(traveler),
  )
  same_names_met(one.passengers.wanted, other.passengers.wanted, one.signs)
}

// The notebook and a sealed flight's worst case depend only on the flight and what has been
// answered. The two rounds may have other lists, other travelers and other hints, and other earlier
// notes.
pub proof fn the_notebook_ignores_the_list(
  one: Round,
  other: Round,
  flight: Flight,
  ones_earlier: [Notes],
  others_earlier: [Notes],
  sign: Text,
) {
  require same_answers(one, other)

  spec ones = one.notebook(flight, ones_earlier)
  spec others = other.notebook(flight, others_earlier)
  claim ones == others and one.waiting() == other.waiting()
  claim if flight.access == :sealed {
    one.forecast(sign, flight, ones) == other.forecast(sign, flight, others)
  }

  prove every traveler in 0..ones.size { one.has_met(traveler) == other.has_met(traveler) } by {
    met_alike(one, other, traveler)
  }

  filter_same(
    one.travelers(),
    traveler => not one.has_met(traveler),
    traveler => not other.has_met(traveler),
  )
}

proof fn same_names_met(one: [Text], other: [Text], signs: [Text]) {
  require one.size == other.size
  require every at, name in one {
    name == other[at] or not (signs.has(name) or signs.has(other[at]))
  }

  claim one.filter(name => signs.has(name)) == other.filter(name => signs.has(name))

  if one.size > 0 {
    same_names_met(one[..one.size - 1], other[..other.size - 1], signs)
  }
}

// Someone who has been met answered 0, and only one name does that.
proof fn met_alike(one: Round, other: Round, traveler: Int) {
  require same_answers(one, other) and 0 <= traveler < one.passengers.wanted.size

  spec name = one.passengers.wanted[traveler]
  claim if one.signs.has(name) { other.passengers.wanted[traveler] == name }

  zero_means_same(name, name)
}
