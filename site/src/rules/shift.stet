// A day's six flights. Only its number and the player's moves are saved, and the rest is replayed.
import json { Json }
import ./flights { Flight }
import ./passengers { Passengers }
import ./round { Round }
import ./sign { Sign }
import ./stars { stars }

pub type ShiftNumber = Int where 1 <= it <= 999_999, "Choose a number from 1 to 999,999."

pub type Move = hold_up(Sign) | take_hint

pub type Entry { flight: Flight, move: Move }

pub type Shift { pub readonly number: ShiftNumber, log: List<Entry> }
  claim every method { @number == old @number }

pub Shift is Json
pub Entry is Json
pub Move is Json

pub fn Shift.new(number: ShiftNumber) -> Shift { Shift { number, log: [] } }

pub fn Shift.play(edit self, flight: Flight, take move: Move) { @log.push(Entry { flight, move }) }

pub fn Shift.round(self, flight: Flight) -> Round {
  // The names depend on the shift's number and the flight, and on nothing that the player does.
  claim result.passengers == Passengers(@number, flight)

  var round = Round(Passengers(@number, flight))
  for entry in @log {
    if entry.flight != flight { continue }
    match entry.move {
      :hold_up(sign) => round.hold_up(sign)
      :take_hint => round.take_hint()
    }
  }

  round
}

pub fn Shift.latest_flight(self) -> Flight { @log.last()?.flight else Flight.dawn }

// The first flight from this one on where someone is waiting, or else the first that was skipped.
pub fn Shift.next_flight(self, from: Flight) -> Flight? {
  unfinished = Flight.all.filter(flight => not @round(flight).is_over())
  unfinished.min_by(flight => (Int(flight) < Int(from), Int(flight)))
}

pub fn Shift.stars_for(self, flight: Flight) -> Int { stars(@round(flight), flight.par).size }

pub fn Shift.total_stars(self) -> Int { Flight.all.sum(flight => @stars_for(flight)) }
