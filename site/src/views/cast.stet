// The travelers have no names yet, so the page calls each after what's easiest to see.
import ../rules/flights { Flight }

pub table Look | label: Str   | coat: Literal | skin: Literal | hair: Literal {
  bowler       | "Bowler hat" | "#c93f52"     | "#f2c9a8"     | "#b9b4ad"
  glasses      | "Glasses"    | "#17837a"     | "#b9794e"     | "#241c1a"
  beret        | "Beret"      | "#7a5cc7"     | "#e8b78e"     | "#3d2a22"
  beard        | "Beard"      | "#b85a0e"     | "#efc19f"     | "#a5673a"
  headphones   | "Headphones" | "#2f6fc8"     | "#96603f"     | "#1c1616"
  sun_hat      | "Sun hat"    | "#44802a"     | "#dba67c"     | "#e9e4dc"
}

pub fn look_of(flight: Flight, traveler: Int) -> Look {
  party: List<Look> = match flight {
    :dawn => [:bowler]
    :morning => [:glasses]
    :noon => [:beret]
    :afternoon => [:beard, :headphones, :sun_hat]
    :dusk => [:glasses, :bowler, :beret]
    :midnight => [:sun_hat, :beard, :headphones]
  }

  party[traveler]
}
