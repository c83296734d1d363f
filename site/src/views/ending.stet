// The end of a flight: its stars, and every sign lined up against every name.
import extra/data_table/pagination
import ../rules/stars { Star, stars }
import ../state/game
import ../state/save
import ./alignment { Alignment, Legend, tally }
import ./cast { look_of }
import ./people { Portrait }
import ./words { SignText, edits_in_words }

pub view Result() {
  live won = stars(game.round, game.flight.par)
  live signs = game.round.signs.size.with_noun("sign", "signs")

  <div class="result">
    <h2 id="result" tabindex="-1">"Welcome, {listed(game.round.names_met())}!"</h2>
    <p>"You narrowed down a list of {game.flight.listed} with {@signs}."</p>
    <ul>
      for star in Star.all {
        <li class.won={@won.has(star)}>
          <span role="img" aria-label={if @won.has(star) { "Won:" } else { "Missed:" }}>
            "★"
          </span>
          {goal(star)}
        </li>
      }
    </ul>
    if save.shift.next_flight(game.flight) is some(next) {
      <button class="primary" on.click={game.go_to(next)}>
        "Meet the {next.time} from {next.origin}"
      </button>
    } else {
      <button class="primary" on.click={game.show_report(true)}>"Finish the shift"</button>
    }
  </div>
}

fn listed(names: [Text]) -> Text {
  if names.size < 2 { return names.join("") }
  "{names[..names.size - 1].join(", ")} and {names[names.size - 1]}"
}

fn goal(star: Star) -> Text {
  match star {
    :everyone_met => "Everyone met"
    :within_par => "{game.flight.par} signs or fewer"
    :no_hints => "No hints"
  }
}

// Line-ups are slow to draw, so a long flight's come a page at a time.
const most_unpaged = 30
const signs_per_page = 10

pub view LineUps() {
  var page: Size = 1
  live signs = game.round.signs
  live is_paged = @signs.size > most_unpaged
  live page_count = @signs.size.ceil_div(signs_per_page)
  live first = (@page - 1) * signs_per_page
  live end = if @is_paged { min(@first + signs_per_page, @signs.size) } else { @signs.size }
  live names_left = game.round.travelers().map(traveler => game.round.names_left(traveler))

  fn turn_to(chosen: Int) {
    @page = Size(chosen)
    Window.scroll_to("line-ups")
    Window.focus("line-ups")
  }

  <section class="line-ups">
    <header>
      <hgroup>
        <h2 id="line-ups" tabindex="-1">"What they were counting"</h2>
        <p>
          "Your sign is on top, and the name is underneath."
          if @is_paged { " This is page {@page} of {@page_count}." }
        </p>
      </hgroup>
      <Legend/>
    </header>
    <ol class.party={game.flight.travelers > 1}>
      for turn in @first..@end {
        sign = @signs[turn]
        <li>
          <h3>
            <small>
              "Sign {turn + 1}" if game.round.hints.has(turn) { ", after a hint" }
            </small>
            <SignText sign={sign}/>
          </h3>
          for traveler in game.round.travelers() {
            if game.round.name_of(traveler) is some(name) {
              <LineUp
                turn={turn}
                sign={sign}
                traveler={traveler}
                name={name}
                names_left={@names_left[traveler]}
              />
            }
          }
        </li>
      }
    </ol>
    if @is_paged {
      <pagination.Pagination
        page={@page}
        page_count={@page_count}
        label="Pages of line-ups"
        on.change={turn_to(value)}
      />
    }
  </section>
}

view LineUp(turn: Int, sign: Str, traveler: Int, name: Str, names_left: [Int]) {
  live clues = game.round.clues(traveler)

  <figure class.unanswered={turn >= @clues.size}>
    <Alignment sign={sign} name={name}/>
    <figcaption>
      <Portrait look={look_of(game.flight, traveler)}/>
      match @clues.get(turn)?.edits {
        none => <p>"Already met"</p>
        some(0) => <p><b>"That's me!"</b></p>
        some(edits) => <p>
          <b>{edits_in_words(edits)}</b>": {tally(sign, name)}"
          <small>"{names_left[turn].with_noun("name", "names")} left"</small>
        </p>
      }
    </figcaption>
  </figure>
}
