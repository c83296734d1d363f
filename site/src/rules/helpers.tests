import ./flights { Flight }
import ./passengers { Passengers }
import ./round { Round }
import ./sign { Sign }

// A round on a list that's short enough to work out by hand.
pub fn small_round(wanted: List<Text>, signs: List<Sign> = []) -> Round {
  list: List<Text> = ["ANA", "KIM", "KIRA", "MARA", "MARIO", "MIRA"]
  var round = Round(Passengers.chosen(list, wanted) else panic("a wanted name isn't listed"))
  for sign in signs { round.hold_up(sign) }
  round
}

// Only the rules can read a waiting traveler's name, so a page's test asks for it here.
pub fn travelers_of(shift: Int, flight: Flight) -> List<Text> { Passengers(shift, flight).wanted }
