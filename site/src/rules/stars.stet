// A flight's score. Each of its three stars is won or missed by itself.
import ./flights { Flight }
import ./round { Round }

pub type Star = everyone_met | within_par | no_hints

pub const most_stars = Star.all.size * Flight.all.size

pub fn stars(round: Round, par: Int) -> List<Star> {
  if not round.is_over() { return [] }
  Star.all.filter(star => match star {
    :everyone_met => true
    :within_par => round.signs.size <= par
    :no_hints => round.hints.is_empty()
  })
}
