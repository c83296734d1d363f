// One flight: who the driver has come for, and the signs that have been held up to them.
import ./clues { Clue, candidates, fits, narrowing }
import ./distance { distance, fewest }
import ./edits { zero_means_same }
import ./flights { Flight }
import ./forecast { Forecast, forecast }
import ./hint { Hint, advise, are_waiting }
import ./notes { Notes }
import ./passengers { Passengers }
import ./reuse { notes_on_each }
import ./sign { Sign }
import ./worst_case { worst_case }

pub type Round {
  pub readonly passengers: Passengers,
  pub readonly signs: List<Text>,

  // How many signs had been held up when each hint was taken.
  pub readonly hints: List<Int>,
}
  // The player is never charged twice for one sign.
  claim @signs.all_distinct(sign => sign)

  // Nothing that happens in a round changes the list, or anyone's name.
  claim every method { identical(@passengers, old @passengers) }

internal fn Round.new(take passengers: Passengers) -> Round {
  claim result.passengers == passengers and result.signs.is_empty() and result.hints.is_empty()

  Round { passengers, signs: [], hints: [] }
}

// A sign that's been seen already, or that comes when everyone has been met, costs nothing.
internal fn Round.hold_up(edit self, sign: Sign) {
  spec is_new = not old @is_over() and not old @signs.has(sign)
  claim if is_new { @signs == old @signs + [sign] } else { @signs == old @signs }
  claim @hints == old @hints

  if not @is_over() and not @signs.has(sign) { @signs.push(sign) }
}

// Asking twice before the next sign is one hint.
internal fn Round.take_hint(edit self) {
  spec is_new = not old @is_over() and not old @hints.has(old @signs.size)
  claim if is_new { @hints == old @hints + [@signs.size] } else { @hints == old @hints }
  claim @signs == old @signs

  if not @is_over() and not @has_hint() { @hints.push(@signs.size) }
}

pub fn Round.has_hint(self) -> Bool { @hints.has(@signs.size) }

// Travelers are numbered from 0.
pub fn Round.travelers(self) -> List<Int> {
  List.filled_by(@passengers.wanted.size, traveler => traveler)
}

// It's none until the traveler has been met, so the page can't give a name away.
pub fn Round.name_of(self, traveler: Int) -> Text? {
  require 0 <= traveler < @passengers.wanted.size
  claim (result is not none) == @signs.has(@passengers.wanted[traveler])
  claim if result is some(name) { name == @passengers.wanted[traveler] }

  if @has_met(traveler) { @passengers.wanted[traveler] } else { none }
}

pub fn Round.names_met(self) -> List<Text> {
  claim every name in result { @passengers.wanted.has(name) and @signs.has(name) }
  claim if @is_over() { result == @passengers.wanted }

  @passengers.wanted.filter(name => @signs.has(name))
}

pub fn Round.has_met(self, traveler: Int) -> Bool {
  require 0 <= traveler < @passengers.wanted.size

  @signs.has(@passengers.wanted[traveler])
}

pub fn Round.waiting(self) -> List<Int> {
  claim every traveler, name in @passengers.wanted { result.has(traveler) == not @signs.has(name) }

  @travelers().filter(traveler => not @has_met(traveler))
}

pub fn Round.is_over(self) -> Bool {
  claim result == every name in @passengers.wanted { @signs.has(name) }

  @passengers.wanted.all(name => @signs.has(name))
}

// A traveler answers each sign in turn, and stops once their own name has been held up.
pub fn Round.clues(self, traveler: Int) -> List<Clue> {
  require 0 <= traveler < @passengers.wanted.size
  spec own_name = @passengers.wanted[traveler]
  claim result.size <= @signs.size
  claim every turn, clue in result {
    clue.sign == @signs[turn] and clue.edits == distance(@signs[turn], own_name)
  }

  // They answer exactly those signs that their name didn't come before.
  claim every turn in 0..@signs.size { (turn < result.size) == not @signs[..turn].has(own_name) }

  // Nobody says "That's me!" and then goes on correcting signs.
  claim every turn, clue in result { clue.edits != 0 or turn == result.size - 1 }

  name = @passengers.wanted[traveler]
  prove every sign in @signs { (fewest(sign, name) == 0) == (sign == name) } by {
    zero_means_same(sign, name)
  }

  answered = if @signs.find(name) is some(turn) { turn + 1 } else { @signs.size }
  @signs[..answered].map(sign => Clue { sign, edits: distance(sign, name) })
}

pub fn Round.candidates(self, traveler: Int) -> List<Text> {
  require 0 <= traveler < @passengers.wanted.size

  spec answers = @clues(traveler)
  claim result == @passengers.list.filter(name => fits(name, answers))

  // A traveler's real name is never crossed off.
  claim result.has(@passengers.wanted[traveler])

  // A name that's been held up in vain is never suggested again.
  claim @has_met(traveler) or every name in result { not @signs.has(name) }

  prove every turn, sign in @signs { @has_met(traveler) or not fits(sign, answers) } by {
    zero_means_same(sign, sign)
    prove @has_met(traveler) or (turn < answers.size and answers[turn].edits != 0)
  }

  candidates(@passengers.list, @clues(traveler))
}

// How many candidates a traveler had just after each of their answers.
pub fn Round.names_left(self, traveler: Int) -> List<Int> {
  require 0 <= traveler < @passengers.wanted.size
  spec answers = @clues(traveler)
  claim result.size == answers.size
  claim every turn, left in result {
    left == @passengers.list.count(name => fits(name, answers[..turn + 1]))
  }

  claim every left in result { left >= 1 }

  narrowing(@passengers.list, @clues(traveler))
}

// The notes on each traveler, which are made from the flight and their answers alone. Any earlier
// notes only save time, as reuse.stet explains.
pub fn Round.notebook(self, flight: Flight, earlier: [Notes]) -> List<Notes> {
  claim result.size == @passengers.wanted.size
  claim every traveler, notes in result {
    notes.flight == flight and notes.clues == @clues(traveler)
  }

  // A traveler's real name is never ruled out.
  claim every traveler, name in @passengers.wanted {
    if flight.is_spelling(name) { result[traveler].fitting.has(name) }
  }

  notes_on_each(flight, @travelers().map(traveler => @clues(traveler)), earlier)
}

// The candidates of each traveler who is still waiting.
pub fn Round.waiting_candidates(self) -> List<List<Text>> {
  claim every traveler, name in @passengers.wanted {
    @signs.has(name) or result.has(@candidates(traveler))
  }

  claim every names in result {
    any traveler, name in @passengers.wanted {
      not @signs.has(name) and names == @candidates(traveler)
    }
  }

  claim result.is_empty() == @is_over()
  claim are_waiting(result, @signs)

  @waiting().map(traveler => @candidates(traveler))
}

// What a sign could do. On a sealed flight that's read from the notebook, and never from the list.
pub fn Round.forecast(self, sign: Text, flight: Flight, notebook: [Notes]) -> Forecast {
  require flight.access == :open or notebook.size == @passengers.wanted.size
  claim if flight.access == :open {
    result == forecast(sign, @waiting_candidates())
  } else {
    result == forecast(sign, @waiting().map(traveler => notebook[traveler].fitting))
  }

  // Nobody is told that a waiting traveler's own name would tell nothing.
  claim every traveler, name in @passengers.wanted {
    if name == sign
        and not @signs.has(name)
        and (flight.access == :open or notebook[traveler].fitting.has(name)) {
      result is :leaves_at_most(_)
    }
  }

  if flight.access == :open { return forecast(sign, @waiting_candidates()) }
  forecast(sign, @waiting().map(traveler => notebook[traveler].fitting))
}

// The hint that the page shows. It lasts until the next sign is held up.
pub fn Round.hint(self, flight: Flight) -> Hint? {
  // There's a hint whenever one has been paid for and someone is waiting, and never a free one.
  claim (result is not none) == (@hints.has(@signs.size) and not @is_over())

  // It keeps each promise in hint.stet, over all the travelers who are waiting.
  claim if result is some(given) { given.keeps_its_promises(@waiting_candidates(), @signs) }

  // The star never buys a worse sign than a listed name that fits someone who's waiting.
  claim if result is some(given) {
    every traveler, own_name in @passengers.wanted {
      every name in @passengers.list {
        if not @signs.has(own_name) and fits(name, @clues(traveler)) {
          worst_case(given.best, @waiting_candidates()) <= worst_case(name, @waiting_candidates())
        }
      }
    }
  }

  if @has_hint() { advise(flight, @waiting_candidates(), @signs) } else { none }
}
