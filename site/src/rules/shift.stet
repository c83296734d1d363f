// A day's six flights. Only its number and the player's moves are saved, and the rest is replayed.
import json { Json }
import ./flights { Flight }
import ./passengers { Passengers }
import ./round { Round }
import ./sign { Sign }
import ./stars { stars }

pub type ShiftNumber = Int where 1 <= it <= 999_999, "Choose a number from 1 to 999,999."

pub type Move = hold_up(Sign) | take_hint

pub type Entry { flight: Flight, move: Move }

pub type Shift { pub readonly number: ShiftNumber, log: List<Entry> }
  claim every method { @number == old @number }

pub Shift is Json
pub Entry is Json
pub Move is Json

pub fn Shift.new(number: ShiftNumber) -> Shift {
  claim result.number == number and result.log.is_empty()

  Shift { number, log: [] }
}

pub fn Shift.play(edit self, flight: Flight, take move: Move) {
  claim @log == old @log + [Entry { flight, move }]

  @log.push(Entry { flight, move })
}

// The signs that count on a flight, in order: each that's new, until everyone has been met.
spec fn counted_signs(log: [Entry], flight: Flight, wanted: [Text]) -> [Text] {
  last = log.last() else return []
  signs = counted_signs(log[..log.size - 1], flight, wanted)
  if last.flight != flight or every name in wanted { signs.has(name) } { return signs }
  if last.move is :hold_up(sign) and not signs.has(sign) { signs + [sign] } else { signs }
}

// The turns on which a hint was taken, while someone was waiting.
spec fn counted_hints(log: [Entry], flight: Flight, wanted: [Text]) -> [Int] {
  last = log.last() else return []
  hints = counted_hints(log[..log.size - 1], flight, wanted)
  signs = counted_signs(log[..log.size - 1], flight, wanted)
  if last.flight != flight or every name in wanted { signs.has(name) } { return hints }
  if last.move is :take_hint and not hints.has(signs.size) { hints + [signs.size] } else { hints }
}

pub fn Shift.round(self, flight: Flight) -> Round {
  // The names depend on the shift's number and the flight, and on nothing that the player does.
  claim result.passengers == Passengers(@number, flight)

  // The notebook relies on this.
  claim every name in result.passengers.wanted { flight.is_spelling(name) }

  claim result.signs == counted_signs(@log, flight, result.passengers.wanted)
  claim result.hints == counted_hints(@log, flight, result.passengers.wanted)

  // The player isn't charged for a sign or a hint that they didn't use on this flight.
  claim every sign in result.signs {
    any entry in @log {
      entry.flight == flight and entry.move is :hold_up(held) and held == sign
    }
  }

  claim result.hints.is_empty() or @log.has(Entry { flight, move: :take_hint })

  // While anyone is waiting, none of their signs is lost.
  claim result.is_over() or every entry in @log {
    if entry.flight == flight and entry.move is :hold_up(sign) { result.signs.has(sign) }
  }

  var round = Round(Passengers(@number, flight))
  for entry in @log {
    if entry.flight != flight { continue }
    match entry.move {
      :hold_up(sign) => round.hold_up(sign)
      :take_hint => round.take_hint()
    }
  }

  round
}

pub fn Shift.latest_flight(self) -> Flight { @log.last()?.flight else Flight.dawn }

// The first flight from this one on where someone is waiting, or else the first that was skipped.
pub fn Shift.next_flight(self, from: Flight) -> Flight? {
  // The shift isn't called over while anyone is waiting.
  claim (result is none) == every flight in Flight.all { @round(flight).is_over() }
  claim if result is some(flight) { not @round(flight).is_over() }

  // It passes over only finished flights, so the choice says nothing of anyone's name.
  claim if result is some(next) {
    every flight in Flight.all {
      (at, start, end) = (Int(flight), Int(from), Int(next))
      is_passed = if start <= end { start <= at < end } else { start <= at or at < end }
      not is_passed or @round(flight).is_over()
    }
  }

  unfinished = Flight.all.filter(flight => not @round(flight).is_over())
  unfinished.min_by(flight => (Int(flight) < Int(from), Int(flight)))
}

pub fn Shift.stars_for(self, flight: Flight) -> Int {
  // A flight is scored on its own signs and hints, against its own par.
  spec played = @round(flight)
  spec for_par = if played.signs.size <= flight.par { 1 } else { 0 }
  spec for_no_hints = if played.hints.is_empty() { 1 } else { 0 }
  claim result == if played.is_over() { 1 + for_par + for_no_hints } else { 0 }

  stars(@round(flight), flight.par).size
}

pub fn Shift.total_stars(self) -> Int { Flight.all.sum(flight => @stars_for(flight)) }

pub fn Shift.total_signs(self) -> Int { Flight.all.sum(flight => @round(flight).signs.size) }

// The first move of a shift always counts, so any entry in the log means a sign or a hint.
pub fn Shift.is_in_progress(self) -> Bool {
  claim result
    == (not @log.is_empty() and any flight in Flight.all { not @round(flight).is_over() })

  not @log.is_empty() and @next_flight(:dawn) is not none
}

// Replaces the shift with a fresh one, unless that needs a yes. `given_up` is the shift that the
// player has agreed to lose, as it stood then, so a yes doesn't cover what's been played since.
pub fn start_afresh(edit shift: Shift, number: ShiftNumber, given_up: Shift?) -> Bool {
  claim result == (not old shift.is_in_progress() or given_up == old shift)
  claim if result { shift == Shift(number) } else { shift == old shift }

  // No sign or hint is lost without a yes while anyone is waiting, even on another flight.
  claim every played in Flight.all {
    every unfinished in Flight.all {
      round = (old shift).round(played)
      is_untouched = round.signs.is_empty() and round.hints.is_empty()
      is_untouched
        or (old shift).round(unfinished).is_over()
        or given_up == old shift
        or shift == old shift
    }
  }

  if shift.is_in_progress() and given_up != shift { return false }
  shift = Shift(number)
  true
}
