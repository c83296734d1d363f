import ./passengers { Passengers }
import ./round { Round }
import ./sign { Sign }

const fours: List<Text> = ["KIRA", "MARA", "MIRA"]

expect pick(["", "MIRA", "KIRA", "MARA"], [fours]) == "KIRA"
expect pick(["KARA", "KIRO", "MARA"], [fours]) == "MARA"
expect pick([], [fours]) is none

// Plays a round by hints alone, and returns how many signs it took.
fn follow_hints(shift: Int, flight: Flight) -> Int {
  var round = Round(Passengers(shift, flight))
  loop {
    round.take_hint()
    given = round.hint(flight) else break
    expect given.offers.size >= 3
    expect Set.of(given.offers.map(offer => offer.sign)).size == given.offers.size
    expect given.offers.all(
      offer => Sign.of(offer.sign) is not none and not round.signs.has(offer.sign)
    )

    promised = worst_case(given.best, round.waiting_candidates())
    round.hold_up(Sign.of(given.best) else panic("the hint isn't a sign"))
    expect round.waiting_candidates().all(names => names.size <= promised)
  }

  expect round.is_over()
  round.signs.size
}

test "hints finish any flight, and never leave more names than they promised" {
  expect follow_hints(each(1..=4), each(Flight.dawn, :morning, :noon, :afternoon, :dusk, :midnight))
    <= 9
}

// The last scribble here happens to be a listed name, and ties with the nonsense before it. The
// traveler's best name is offered first, so that one wins.
test "a tie goes to a possible name, even one that was meant as nonsense" {
  var round = Round(Passengers(283, :noon))
  round.hold_up("")
  for letter in "BCDFGHIJL".chars {
    round.hold_up(Sign.of("{letter}") else panic("a letter isn't a sign"))
  }

  round.take_hint()
  given = try round.hint(:noon)
  expect given.offers[2..]
    == [Offer { sign: "MOATOE", worst_case: 35 }, Offer { sign: "NAMA", worst_case: 35 }]

  expect given.offers[0] == Offer { sign: "KATE", worst_case: 35 } and given.best == "KATE"
  expect ["KATE", "NAMA", "MOATOE"].map(sign => round.candidates(0).has(sign))
    == [true, true, false]
}

test "travelers with the same names left are each offered another, best first" {
  expect best_names([["ANA"], ["MIRA", "KIRA", "MARA"], ["MIRA", "KIRA", "MARA"]])
    == ["ANA", "KIRA", "MARA"]
}
