// A flight's score. Each of its three stars is won or missed by itself.
import ./flights { Flight }
import ./round { Round }

pub type Star = everyone_met | within_par | no_hints

pub const most_stars = Star.all.size * Flight.all.size

pub fn stars(round: Round, par: Int) -> List<Star> {
  claim result.has(:everyone_met) == round.is_over()
  claim result.has(:within_par) == (round.is_over() and round.signs.size <= par)
  claim result.has(:no_hints) == (round.is_over() and round.hints.size == 0)
  claim result.all_distinct(star => star)

  if not round.is_over() { return [] }
  Star.all.filter(star => match star {
    :everyone_met => true
    :within_par => round.signs.size <= par
    :no_hints => round.hints.is_empty()
  })
}
