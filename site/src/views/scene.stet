// The picture at the top of a flight, and the same news in words below it.
import ../state/game
import ../state/lettering
import ./cast { look_of }
import ./hall { Barrier, Hall }
import ./people { Driver, Traveler }
import ./words { edits_in_words, sign_in_words }

// The last sign stays up, with its answers, until the player starts on the next.
live draft = if game.round.is_over() { none } else { lettering.draft }
live is_raised = @draft is none and not game.round.signs.is_empty()

live shown_sign: Text = if @draft is some(draft) {
  draft.trim().upper_ascii()
} else {
  game.round.signs.last() else "???"
}

pub view Scene() {
  <figure class="scene">
    <svg viewBox="0 0 720 360" role="img" aria-label="A driver with a sign in the arrivals hall">
      <Hall flight={game.flight}/>
      for traveler in game.round.travelers() {
        <g transform="translate({spot_for(traveler)} 326)">
          <Traveler look={look_of(game.flight, traveler)} is_met={game.round.has_met(traveler)}/>
          <Speech traveler={traveler}/>
        </g>
      }
      <Barrier/>
      <g transform="translate(152 346)"><Driver sign={@shown_sign} is_raised={@is_raised}/></g>
    </svg>
    <figcaption role="status">{caption()}</figcaption>
  </figure>
}

fn spot_for(traveler: Int) -> Int {
  if game.flight.travelers == 1 { 504 } else { 372 + traveler * 132 }
}

view Speech(traveler: Int) {
  if game.round.name_of(traveler) is some(name) {
    <Bubble headline={name} aside="That's me!" class="name"/>
  } else if @is_raised and latest_answer(traveler) is some(edits) {
    turn = game.round.signs.size
    aside = "{if edits == 1 { "edit" } else { "edits" }}, {flourish(turn + traveler * 2)}"
    <Bubble
      key={turn}
      headline="{edits}"
      aside={aside}
      style.animation-delay="{150 + traveler * 140}ms"
    />
  }
}

view Bubble(headline: Str, aside: Str, ...g) {
  <g class="bubble" ...>
    <path d="M-50-282H50q12 0 12 12v54q0 12-12 12H4l-12 14v-14H-50q-12 0-12-12v-54q0-12 12-12Z"/>
    <text class="headline" y="-238">{headline}</text>
    <text class="aside" y="-216">{aside}</text>
  </g>
}

// A flourish depends only on the turn, so it gives nothing away.
fn flourish(turn: Int) -> Str {
  flourishes: [Str] = ["exactly", "precisely", "no fewer", "actually", "I counted", "strictly"]
  flourishes[turn % flourishes.size]
}

// It's none for a traveler who was met before the last sign.
fn latest_answer(traveler: Int) -> Int? {
  game.round.clues(traveler).get(game.round.signs.size - 1)?.edits
}

fn caption() -> Text {
  sign = game.round.signs.last() else return "No sign yet. You are being frowned at."
  replies = game.round.travelers().filter_map(traveler => {
    edits = try latest_answer(traveler)
    words = if edits == 0 { "That's me!" } else { "{edits_in_words(edits)}." }
    "{look_of(game.flight, traveler).label}: “{words}”"
  })

  "You held up {sign_in_words(sign)}. {replies.join(" ")}"
}
