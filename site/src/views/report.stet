// The report on a shift, which is also where the next one starts.
import fields
import extra/data_table
import widgets/dialog
import ../rules/flights { Flight }
import ../rules/shift { ShiftNumber }
import ../rules/stars { most_stars }
import ../state/game
import ../state/new_shift
import ../state/save
import ./board { Stars }
import ./question { Question }
import ./share { Share }

pub view Report() {
  live is_done = save.shift.next_flight(:dawn) is none

  <dialog.Dialog aria-label="Shift report" class="report" on.close={game.show_report(false)}>
    <h2 tabindex="-1" autofocus>
      "Shift {save.shift.number}" if @is_done { " is over" } else { " so far" }
    </h2>
    <p>
      if @is_done { "Everyone has a ride, and you" } else { "You" }
      " have {save.shift.total_stars()} of {most_stars} stars."
    </p>
    <Flights/>
    <Share key={save.shift.number} number={save.shift.number}/>
    // Inside the report, a yes closes both dialogs as one, so the focus goes back to the page.
    <Question/>
    <NewShift key={save.shift.number}/>
  </dialog.Dialog>
}

data Row { origin: Text, met: Text, signs: Int, par: Int, stars: Int }
Row is fields.Fields

fn row_for(flight: Flight) -> Row {
  round = save.shift.round(flight)
  names = round.travelers().map(traveler => round.name_of(traveler) else "?")
  Row {
    origin: flight.origin,
    met: names.join(", "),
    signs: round.signs.size,
    par: flight.par,
    stars: save.shift.stars_for(flight),
  }
}

view Flights() {
  live columns = [
    data_table.column("origin", "From"),
    data_table.column("met", "Travelers"),
    data_table.column("signs", "Signs"),
    data_table.column("par", "Par"),
    data_table.column("stars", "Stars"),
  ]
  live flights = data_table.table(Flight.all.map(row_for), row => row.origin, @columns)

  <data_table.Table table={@flights} label="Flights" cards={false}>
    view cell(row, field) {
      if field == "stars" { <Stars count={row.stars}/> } else { {@flights.cell_text(row, field)} }
    }
  </data_table.Table>
}

view NewShift() {
  var number: ShiftNumber? = ShiftNumber.of(save.shift.number + 1) else 1

  <form on.submit={if @number is some(chosen) { new_shift.start(chosen) }}>
    <label>
      "Next shift's number"
      <input inputmode="numeric" value={edit @number}/>
      <small>
        "A friend who plays the same number gets the same passengers. Starting a shift clears this one."
      </small>
    </label>
    if @number is none {
      <p class="danger" role="alert">"Choose a number from 1 to 999,999."</p>
    }
    <footer>
      <button type="button" on.click={game.show_report(false)}>"Close"</button>
      <button class="primary" disabled={@number is none}>"Start that shift"</button>
    </footer>
  </form>
}
