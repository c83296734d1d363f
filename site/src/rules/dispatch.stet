// The dispatcher, who gives hints. Dispatch sees the list and the answers, but not who's waiting.
import random { Rng }
import ./flights { Flight }
import ./lists { without_repeats }
import ./sign { is_sign, longest_sign }
import ./worst_case { is_possible, largest_group, worst_case }

const scribbles_tried = 12

pub data Offer { sign: Text, worst_case: Int }

pub type Hint { pub readonly offers: List<Offer>, pub readonly best: Text }

// Every crowd has names, and each of them is a sign that hasn't been held up.
internal spec fn are_waiting(crowds: [List<Text>], used: [Text]) -> Bool {
  every crowd in crowds {
    crowd.size > 0 and every name in crowd { is_sign(name) and not used.has(name) }
  }
}

// The page can't call this, and gets its hints from Round.hint, which passes every crowd.
internal fn advise(flight: Flight, crowds: [List<Text>], used: [Text]) -> Hint? {
  proved require are_waiting(crowds, used)
  claim (result is none) == crowds.is_empty()
  claim if result is some(given) {
    given.offers.all_distinct(offer => offer.sign)
      and (every offer in given.offers { is_sign(offer.sign) and not used.has(offer.sign) })
      and every crowd in crowds {
        any offer in given.offers {
          crowd.has(offer.sign) and is_unbeaten(offer.sign, crowd, crowds)
        }
      }
  }

  claim if result is some(given) {
    (any offer in given.offers { offer.sign == given.best }) and every offer in given.offers {
      offer.worst_case == worst_case(offer.sign, crowds)
        and worst_case(given.best, crowds) <= offer.worst_case
        and every crowd in crowds { largest_group(offer.sign, crowd) <= offer.worst_case }
    }
  }

  claim if result is some(given) {
    any offer in given.offers {
      is_possible(offer.sign, crowds)
        and every crowd in crowds { is_unbeaten(offer.sign, crowd, crowds) }
    }
  }

  claim if result is some(given) and not is_possible(given.best, crowds) {
    every offer in given.offers {
      if is_possible(offer.sign, crowds) { worst_case(given.best, crowds) < offer.worst_case }
    }
  }

  if crowds.is_empty() { return none }
  offered = offered_signs(flight, crowds, used)
  best = try pick(offered, crowds)
  offers = offered.map(sign => Offer { sign, worst_case: worst_case(sign, crowds) })

  // Each crowd's best name is on offer, so the best of the offered names is the best of all.
  spec names = offers.filter(offer => is_possible(offer.sign, crowds))
  prove every crowd in crowds {
    any offer in names { is_unbeaten(offer.sign, crowd, crowds) }
  }

  prove names.min_by(offer => offer.worst_case) is some(name)
    and offers.has(name)
    and is_possible(name.sign, crowds)
    and every crowd in crowds { is_unbeaten(name.sign, crowd, crowds) }
  Hint { offers, best }
}

// The offered sign with the smallest worst case. A tie goes to a possible name, since only a name
// can finish the round, and after that to the sign that was offered first.
fn pick(offered: [Text], crowds: [List<Text>]) -> Text? {
  claim (result is none) == offered.is_empty()
  claim if result is some(best) {
    offered.has(best)
      and every sign in offered { worst_case(best, crowds) <= worst_case(sign, crowds) }
  }

  claim if result is some(best) and not is_possible(best, crowds) {
    every sign in offered {
      if is_possible(sign, crowds) { worst_case(best, crowds) < worst_case(sign, crowds) }
    }
  }

  offered.min_by(sign => (worst_case(sign, crowds), not is_possible(sign, crowds)))
}

// A possible name for each traveler, and then some nonsense.
fn offered_signs(flight: Flight, crowds: [List<Text>], used: [Text]) -> List<Text> {
  proved require are_waiting(crowds, used)
  claim result.all_distinct(sign => sign)
  claim every sign in result { is_sign(sign) and not used.has(sign) }
  claim every crowd in crowds { has_best_of(result, crowd, crowds) }

  var rng = random.new(used.size), batches = List<List<Text>>()
  batches.push([""])
  batches.push(flight.alphabet().map(letter => flight.run_of(letter)))
  for _ in 0..2 {
    invariant every batch in batches {
      every sign in batch { is_sign(sign) }
    }

    batches.push(List.filled_by(scribbles_tried, _ => scribble(edit rng, flight.alphabet())))
  }

  var offered = best_names(crowds)
  for batch in batches {
    invariant offered.all_distinct(sign => sign)
    invariant every sign in offered { is_sign(sign) and not used.has(sign) }
    invariant every crowd in crowds { has_best_of(offered, crowd, crowds) }

    fresh = batch.filter(sign => not used.has(sign) and not offered.has(sign))
    if pick(fresh, crowds) is some(sign) { offered.push(sign) }
  }

  offered
}

// For each traveler, the best of their names that isn't already there for another.
fn best_names(crowds: [List<Text>]) -> List<Text> {
  proved require every crowd in crowds { crowd.size > 0 }
  claim result.size <= crowds.size and result.all_distinct(name => name)
  claim every name in result { is_possible(name, crowds) }
  claim every crowd in crowds { has_best_of(result, crowd, crowds) }

  weighed = weigh_names(crowds)
  var chosen = List<Text>()
  for at, crowd in crowds {
    invariant chosen.size <= at and chosen.all_distinct(name => name)
    invariant every name in chosen { is_possible(name, crowds) }
    invariant every i in 0..at { has_best_of(chosen, crowds[i], crowds) }

    fresh = crowd.filter(name => not chosen.has(name))
    if fresh.min_by(name => weighed[name]) is some(name) {
      prove every other in fresh { worst_case(name, crowds) <= worst_case(other, crowds) }
      chosen.push(name)
    }

    // Either the crowd's best name was there already, or the one that's been added is as good.
    prove crowd.min_by(name => weighed[name]) is some(best)
      and crowd.has(best)
      and is_unbeaten(best, crowd, crowds)
      and (chosen.has(best) or fresh.has(best))
    prove has_best_of(chosen, crowd, crowds)
  }

  chosen
}

// Whether no name in the crowd has a smaller worst case than the sign.
spec fn is_unbeaten(sign: Text, crowd: [Text], crowds: [List<Text>]) -> Bool {
  every name in crowd { worst_case(sign, crowds) <= worst_case(name, crowds) }
}

spec fn has_best_of(signs: [Text], crowd: [Text], crowds: [List<Text>]) -> Bool {
  any sign in signs { crowd.has(sign) and is_unbeaten(sign, crowd, crowds) }
}

// The worst case of every name that still fits. Travelers who have answered alike have the same
// crowd, whose names are weighed just once.
fn weigh_names(crowds: [List<Text>]) -> Map<Text, Int> {
  claim every crowd in crowds {
    every name in crowd { result.get(name) == worst_case(name, crowds) }
  }

  names = without_repeats(crowds).flat_map(crowd => crowd)
  Map.of(names, name => (name, worst_case(name, crowds)))
}

fn scribble(edit rng: Rng, alphabet: [u8]) -> Text {
  proved require every letter in alphabet { 'A' <= letter <= 'Z' }
  claim is_sign(result)

  var sign = ""
  for _ in 0..rng.between(3, longest_sign - 2) {
    sign.push_char(Char(alphabet[rng.below(alphabet.size)]))
  }

  sign
}
