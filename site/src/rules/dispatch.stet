// The dispatcher, who gives hints. Dispatch sees the list and the answers, but not who's waiting.
import random { Rng }
import ./flights { Flight }
import ./hint { pick, worst_case }
import ./sign { longest_sign }

const names_tried = 10
const scribbles_tried = 12

pub data Offer { sign: Text, worst_case: Int }

pub type Hint { pub readonly offers: List<Offer>, pub readonly best: Text }

// It's none when nobody is waiting.
pub fn advise(flight: Flight, crowds: [List<Text>], used: [Text]) -> Hint? {
  claim if result is some(given) {
    (any offer in given.offers { offer.sign == given.best }) and every offer in given.offers {
      offer.worst_case == worst_case(offer.sign, crowds)
        and worst_case(given.best, crowds) <= offer.worst_case
    }
  }

  if crowds.is_empty() { return none }
  offered = offered_signs(flight, crowds, used)
  best = try pick(offered, crowds)
  Hint { offers: offered.map(sign => Offer { sign, worst_case: worst_case(sign, crowds) }), best }
}

// A possible name for each traveler, and then some nonsense. The names come first so that they win
// a tie, since only a name can finish the round.
fn offered_signs(flight: Flight, crowds: [List<Text>], used: [Text]) -> List<Text> {
  var rng = random.new(used.size), batches = List<List<Text>>()
  for crowd in crowds { batches.push(rng.sample(crowd, names_tried)) }
  batches.push([""])
  batches.push(flight.alphabet().map(letter => flight.run_of(letter)))
  for _ in 0..2 {
    batches.push(List.filled_by(scribbles_tried, _ => scribble(edit rng, flight.alphabet())))
  }

  var offered = List<Text>()
  for batch in batches {
    fresh = batch.filter(sign => not used.has(sign) and not offered.has(sign))
    if pick(fresh, crowds) is some(sign) { offered.push(sign) }
  }

  offered
}

fn scribble(edit rng: Rng, alphabet: [u8]) -> Text {
  var sign = ""
  for _ in 0..rng.between(3, longest_sign - 2) {
    sign.push_char(Char(alphabet[rng.below(alphabet.size)]))
  }

  sign
}
