// Where the player letters a sign, by typing or with the flight's own letters.
import browser
import icons { Icon }
import ../rules/forecast { Forecast }
import ../rules/sign { longest_sign }
import ../state/game
import ../state/lettering
import ../state/notebook
import ./radio { Radio }

pub view Desk() {
  // How far the page was scrolled when a key was last tapped, which is where the strut stands.
  var scroll_at_tap = 0.0

  <form class="desk" on.submit={game.hold_up()}>
    <div class="outlook">
      <p id="forecast" class="forecast" aria-live="polite" aria-atomic="true"><ForecastWords/></p>
      <p id="complaint" class="complaint" role="alert">{game.complaint else ""}</p>
    </div>
    <div class="lettering">
      <input
        id="sign"
        aria-label="Your sign"
        aria-describedby="forecast complaint"
        placeholder={if lettering.draft is none { "Letter a sign" } else { "Blank" }}
        maxlength={longest_sign}
        autocomplete="off"
        autocapitalize="characters"
        spellcheck="false"
        value={lettering.draft else ""}
        on.input={lettering.letter(value)}
      />
      <button id="hold-up" class="primary">
        if lettering.sign == "" { "Hold it up blank" } else { "Hold it up" }
      </button>
    </div>
    <div
      class="keys"
      role="group"
      aria-label="The letters in this flight's names"
      on.pointerdown={@scroll_at_tap = window.scroll_y}
    >
      for letter in game.flight.alphabet() {
        <Key class="key" on.press={lettering.add_letter("{Char(letter)}")}>"{Char(letter)}"</Key>
      }
      <Key aria-label="Rub out a letter" on.press={lettering.rub_out()}>
        <Icon name={icons.delete}/>
      </Key>
      <Key on.press={lettering.letter("")}>"Blank"</Key>
      <span class="end"><Radio/></span>
    </div>
    if lettering.draft is not none { <Strut top={@scroll_at_tap}/> }
  </form>
}

// A letter can shorten the list or the notes. At the foot of the page, the browser would then
// scroll back, and move the keys under the finger. This unseen box is as tall as the window, so the
// page stays long enough to be scrolled as far as `top`.
view Strut(top: F64) {
  <div class="strut" style.top="{top}px"></div>
}

// A click or a tap leaves the sign ready for Enter. Pressed from the keyboard, a key keeps the
// focus.
view Key(children: view(), on.press, ...button) {
  <button
    type="button"
    on.click={
      on.press()

      // Window.focus would scroll, and so move the keys under the finger.
      if event.click_count > 0 {
        document.get_element_by_id("hold-up")?.focus(prevent_scroll: true)
      }
    }
    ...
  >
    children()
  </button>
}

view ForecastWords() {
  live noun = if game.flight.access == :open { "name" } else { "spelling" }

  // A sign that would be refused has only its complaint.
  live forecast: Forecast? = if game.complaint is none {
    game.round.forecast(try lettering.sign, game.flight, notebook.notes)
  } else {
    none
  }

  match @forecast {
    none => {}
    some(:tells_nothing) => "This sign would tell nothing."
    some(:leaves_at_most(most)) => {
      "At worst, it leaves "
      <b>"{most.with_commas()} {@noun}{if most == 1 { "" } else { "s" }}"</b>
      if game.round.waiting().size > 1 { " for one traveler." } else { "." }
    }
  }
}
