// Chooses a hint. It's given `candidates`, which has the listed names that still fit each waiting
// traveler, and isn't told which of those are theirs.
import random { Rng }
import ./flights { Flight }
import ./lists { without_repeats }
import ./sign { is_sign, longest_sign }
import ./worst_case { is_possible, largest_group, worst_case }

const scribbles_tried = 12

pub data Offer { sign: Text, worst_case: Int }

pub type Hint { pub readonly offers: List<Offer>, pub readonly best: Text }

// All that a hint promises, when these signs have been used. Round.hint claims it for the page.
internal spec fn Hint.keeps_its_promises(self, candidates: [List<Text>], used: [Text]) -> Bool {
  @offers_different_new_signs(used)
    and @gives_each_worst_case(candidates)
    and @picks_the_smallest_worst_case(candidates)
    and @gives_a_tie_to_a_name(candidates)
    and @offers_each_travelers_best_name(candidates)
    and @offers_the_best_name_of_all(candidates)
}

spec fn Hint.offers_different_new_signs(self, used: [Text]) -> Bool {
  @offers.all_distinct(offer => offer.sign)
    and every offer in @offers { is_sign(offer.sign) and not used.has(offer.sign) }
}

// Nobody who's waiting is left out of the number beside an offer.
spec fn Hint.gives_each_worst_case(self, candidates: [List<Text>]) -> Bool {
  every offer in @offers {
    offer.worst_case == worst_case(offer.sign, candidates)
      and every names in candidates { largest_group(offer.sign, names) <= offer.worst_case }
  }
}

spec fn Hint.picks_the_smallest_worst_case(self, candidates: [List<Text>]) -> Bool {
  (any offer in @offers { offer.sign == @best })
    and every offer in @offers { worst_case(@best, candidates) <= offer.worst_case }
}

spec fn Hint.gives_a_tie_to_a_name(self, candidates: [List<Text>]) -> Bool {
  is_possible(@best, candidates) or every offer in @offers {
    if is_possible(offer.sign, candidates) { worst_case(@best, candidates) < offer.worst_case }
  }
}

spec fn Hint.offers_each_travelers_best_name(self, candidates: [List<Text>]) -> Bool {
  every names in candidates {
    any offer in @offers {
      names.has(offer.sign) and is_unbeaten(offer.sign, names, candidates)
    }
  }
}

// It's there even when nonsense does better.
spec fn Hint.offers_the_best_name_of_all(self, candidates: [List<Text>]) -> Bool {
  any offer in @offers {
    is_possible(offer.sign, candidates)
      and every names in candidates { is_unbeaten(offer.sign, names, candidates) }
  }
}

// Whether none of the names has a smaller worst case than the sign.
spec fn is_unbeaten(sign: Text, names: [Text], candidates: [List<Text>]) -> Bool {
  every name in names { worst_case(sign, candidates) <= worst_case(name, candidates) }
}

// Every traveler has candidates, and each of those is a sign that hasn't been held up.
internal spec fn are_waiting(candidates: [List<Text>], used: [Text]) -> Bool {
  every names in candidates {
    names.size > 0 and every name in names { is_sign(name) and not used.has(name) }
  }
}

// The page can't call this, and gets its hints from Round.hint, which leaves nobody out.
internal fn advise(flight: Flight, candidates: [List<Text>], used: [Text]) -> Hint? {
  proved require are_waiting(candidates, used)
  claim (result is none) == candidates.is_empty()
  claim if result is some(given) { given.keeps_its_promises(candidates, used) }

  if candidates.is_empty() { return none }
  offered = offered_signs(flight, candidates, used)
  best = try pick(offered, candidates)
  offers = offered.map(sign => Offer { sign, worst_case: worst_case(sign, candidates) })

  // Each traveler's best name is on offer, so the best of the offered names is the best of all.
  spec name_offers = offers.filter(offer => is_possible(offer.sign, candidates))
  prove every names in candidates {
    any offer in name_offers { is_unbeaten(offer.sign, names, candidates) }
  }

  prove name_offers.min_by(offer => offer.worst_case) is some(name)
    and offers.has(name)
    and is_possible(name.sign, candidates)
    and every names in candidates { is_unbeaten(name.sign, names, candidates) }
  Hint { offers, best }
}

// The offered sign with the smallest worst case. A tie goes to a possible name, since only a name
// can finish the round, and after that to the sign that was offered first.
fn pick(offered: [Text], candidates: [List<Text>]) -> Text? {
  claim (result is none) == offered.is_empty()
  claim if result is some(best) {
    offered.has(best)
      and every sign in offered { worst_case(best, candidates) <= worst_case(sign, candidates) }
  }

  claim if result is some(best) and not is_possible(best, candidates) {
    every sign in offered {
      if is_possible(sign, candidates) {
        worst_case(best, candidates) < worst_case(sign, candidates)
      }
    }
  }

  offered.min_by(sign => (worst_case(sign, candidates), not is_possible(sign, candidates)))
}

// A possible name for each traveler, and then some nonsense.
fn offered_signs(flight: Flight, candidates: [List<Text>], used: [Text]) -> List<Text> {
  proved require are_waiting(candidates, used)
  claim result.all_distinct(sign => sign)
  claim every sign in result { is_sign(sign) and not used.has(sign) }
  claim every names in candidates { has_best_of(result, names, candidates) }

  var rng = random.new(used.size), batches = List<List<Text>>()
  batches.push([""])
  batches.push(flight.alphabet().map(letter => flight.run_of(letter)))
  for _ in 0..2 {
    invariant every batch in batches {
      every sign in batch { is_sign(sign) }
    }

    batches.push(List.filled_by(scribbles_tried, _ => scribble(edit rng, flight.alphabet())))
  }

  var offered = best_names(candidates)
  for batch in batches {
    invariant offered.all_distinct(sign => sign)
    invariant every sign in offered { is_sign(sign) and not used.has(sign) }
    invariant every names in candidates { has_best_of(offered, names, candidates) }

    fresh = batch.filter(sign => not used.has(sign) and not offered.has(sign))
    if pick(fresh, candidates) is some(sign) { offered.push(sign) }
  }

  offered
}

// For each traveler, the best of their names that isn't already there for another.
fn best_names(candidates: [List<Text>]) -> List<Text> {
  proved require every names in candidates { names.size > 0 }
  claim result.size <= candidates.size and result.all_distinct(name => name)
  claim every name in result { is_possible(name, candidates) }
  claim every names in candidates { has_best_of(result, names, candidates) }

  weighed = weigh_names(candidates)
  var chosen = List<Text>()
  for at, names in candidates {
    invariant chosen.size <= at and chosen.all_distinct(name => name)
    invariant every name in chosen { is_possible(name, candidates) }
    invariant every i in 0..at { has_best_of(chosen, candidates[i], candidates) }

    fresh = names.filter(name => not chosen.has(name))
    if fresh.min_by(name => weighed[name]) is some(name) {
      prove every other in fresh {
        worst_case(name, candidates) <= worst_case(other, candidates)
      }

      chosen.push(name)
    }

    // Either this traveler's best name was there already, or the one that's been added is as good.
    prove names.min_by(name => weighed[name]) is some(best)
      and names.has(best)
      and is_unbeaten(best, names, candidates)
      and (chosen.has(best) or fresh.has(best))
    prove has_best_of(chosen, names, candidates)
  }

  chosen
}

spec fn has_best_of(signs: [Text], names: [Text], candidates: [List<Text>]) -> Bool {
  any sign in signs { names.has(sign) and is_unbeaten(sign, names, candidates) }
}

// The worst case of every name that still fits. Travelers who have answered alike have the same
// names, which are weighed just once.
fn weigh_names(candidates: [List<Text>]) -> Map<Text, Int> {
  claim every names in candidates {
    every name in names { result.get(name) == worst_case(name, candidates) }
  }

  all_names = without_repeats(candidates).flat_map(names => names)
  Map.of(all_names, name => (name, worst_case(name, candidates)))
}

fn scribble(edit rng: Rng, alphabet: [u8]) -> Text {
  proved require every letter in alphabet { 'A' <= letter <= 'Z' }
  claim is_sign(result)

  var sign = ""
  for _ in 0..rng.between(3, longest_sign - 2) {
    sign.push_char(Char(alphabet[rng.below(alphabet.size)]))
  }

  sign
}
