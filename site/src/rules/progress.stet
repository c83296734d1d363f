// Proves what following a hint does for the player. None of this is built into the page.
import ./clues { Clue }
import ./distance { distance }
import ./edits { zero_means_same }
import ./flights { Flight }
import ./hint { Offer }
import ./round { Round }
import ./worst_case { keeps_its_promise, largest_group, left_after, one_group_is_left }

// Whether `after` is the round that comes of holding up this sign.
pub spec fn follows(before: Round, sign: Text, after: Round) -> Bool {
  after.passengers == before.passengers and after.signs == before.signs + [sign]
}

// Whichever offer is held up, nobody is left with more candidates than the number beside it.
pub proof fn an_offer_keeps_its_promise(before: Round, flight: Flight, offer: Offer, after: Round) {
  require before.hint(flight) is some(given) and given.offers.has(offer)
  require follows(before, offer.sign, after)
  claim every traveler, name in before.passengers.wanted {
    before.signs.has(name) or after.candidates(traveler).size <= offer.worst_case
  } by {
    if not before.signs.has(name) { one_more_answer(before, offer.sign, after, traveler) }
  }
}

// A hint is never wasted: someone joins the driver, or has fewer candidates than they had, and
// nobody has more. So following hints finishes any flight.
pub proof fn a_hint_makes_progress(before: Round, flight: Flight, best: Text, after: Round) {
  require before.hint(flight) is some(given) and given.best == best
  require follows(before, best, after)
  claim every traveler, name in before.passengers.wanted {
    before.signs.has(name) or after.candidates(traveler).size <= before.candidates(traveler).size
  }

  claim any traveler, name in before.passengers.wanted {
    not before.signs.has(name)
      and (name == best or after.candidates(traveler).size < before.candidates(traveler).size)
  }

  prove every traveler, name in before.passengers.wanted {
    if not before.signs.has(name) {
      after.candidates(traveler).size <= largest_group(best, before.candidates(traveler))
        and (name == best
          or not before.candidates(traveler).has(best)
          or after.candidates(traveler).size < before.candidates(traveler).size)
    }
  } by {
    one_more_answer(before, best, after, traveler)
  }
}

proof fn one_more_answer(before: Round, sign: Text, after: Round, traveler: Int) {
  require follows(before, sign, after) and 0 <= traveler < before.passengers.wanted.size

  spec name = before.passengers.wanted[traveler]

  require not before.signs.has(name)

  claim after.candidates(traveler).size <= largest_group(sign, before.candidates(traveler))
  claim if sign != name and before.candidates(traveler).has(sign) {
    after.candidates(traveler).size < before.candidates(traveler).size
  }

  answer = Clue { sign, edits: distance(sign, name) }
  prove after.clues(traveler) == before.clues(traveler) + [answer]

  // What's left is the group that gave this answer, and that's no larger than the largest.
  keeps_its_promise(before.passengers.list, before.clues(traveler), name, answer)
  one_group_is_left(before.passengers.list, before.clues(traveler), answer)
  prove after.candidates(traveler).size
    == left_after(sign, answer.edits, before.candidates(traveler))
  zero_means_same(sign, sign)
  zero_means_same(sign, name)
}
