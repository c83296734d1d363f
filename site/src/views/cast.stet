// The travelers have no names yet, so the page calls each after what's easiest to see.
import ../rules/flights { Flight }

pub table Look | label: Str   | coat: Literal {
  bowler       | "Bowler hat" | "#d1495b"
  glasses      | "Glasses"    | "#1f8a80"
  beret        | "Beret"      | "#7a5cc7"
  beard        | "Beard"      | "#cf6a17"
  headphones   | "Headphones" | "#2f74d0"
  sun_hat      | "Sun hat"    | "#4f8f2f"
}

pub fn look_of(flight: Flight, traveler: Int) -> Look {
  party: List<Look> = match flight {
    :dawn => [:bowler]
    :morning => [:glasses]
    :noon => [:beret]
    :afternoon => [:beard, :headphones, :sun_hat]
    :dusk => [:glasses, :bowler, :beret]
    :midnight => [:sun_hat, :beard, :headphones]
  }

  party[traveler]
}
