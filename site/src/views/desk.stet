// Where the player letters a sign, by typing or with the flight's own letters.
import icons { Icon }
import ../game
import ../rules/sign { longest_sign }
import ./radio { Radio }

pub view Desk() {
  <form class="desk" on.submit={game.hold_up()}>
    <div class="outlook">
      <p id="forecast" class="forecast" aria-live="polite" aria-atomic="true"><ForecastWords/></p>
      <p id="complaint" class="complaint" role="alert">{game.complaint else ""}</p>
    </div>
    <div class="lettering">
      <input
        id="sign"
        aria-label="Your sign"
        aria-describedby="forecast complaint"
        placeholder={if game.draft is none { "Letter a sign" } else { "Blank" }}
        maxlength={longest_sign}
        autocomplete="off"
        autocapitalize="characters"
        spellcheck="false"
        value={game.draft else ""}
        on.input={game.letter(value)}
      />
      <button id="hold-up" class="primary">
        if game.lettered == "" { "Hold it up blank" } else { "Hold it up" }
      </button>
    </div>
    <div class="keys" role="group" aria-label="The letters in this flight's names">
      for letter in game.flight.alphabet() {
        <button type="button" class="key" on.click={game.add_letter("{Char(letter)}")}>
          "{Char(letter)}"
        </button>
      }
      <button type="button" aria-label="Rub out a letter" on.click={game.rub_out()}>
        <Icon name={icons.delete}/>
      </button>
      <button type="button" on.click={game.letter("")}>"Blank"</button>
      <span class="end"><Radio/></span>
    </div>
  </form>
}

view ForecastWords() {
  live noun = if game.flight.access == :open { "name" } else { "spelling" }

  forecast = game.forecast else return

  match forecast {
    :tells_nothing => "This sign would tell nothing."
    :leaves_at_most(most) => {
      "At worst, it leaves "
      <b>"{most.with_commas()} {@noun}{if most == 1 { "" } else { "s" }}"</b>
      if game.round.waiting().size > 1 { " for one traveler." } else { "." }
    }
  }
}
