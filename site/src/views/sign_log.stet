// Every sign so far and what each traveler said to it, with the newest first.
import fields
import extra/data_table
import ../state/game
import ./cast { look_of }
import ./people { Portrait }
import ./words { SignText }

data Turn { number: Int, sign: Text }
Turn is fields.Fields

pub view SignLog() {
  live signs = game.round.signs
  live turns = List.filled_by(@signs.size, at => Turn { number: at + 1, sign: @signs[at] })
  live columns = [data_table.column("number", "No."), data_table.column("sign", "Sign")]
    + game.round.travelers().map(answer_column)
  live log = data_table.table(@turns, turn => "{turn.number}", @columns, default_sort: "-number")

  <data_table.Table table={@log} label="Your signs" cards={false} class="sign-log">
    view header(index, column) {
      if column.field.to_int() is some(traveler) {
        <th scope="col">
          <Portrait look={look_of(game.flight, traveler)}/><span class="who">{column.label}</span>
        </th>
      } else {
        <data_table.Header table={@log} index={index} column={column}/>
      }
    }
    view cell(turn, field) {
      if field.to_int() is some(traveler) {
        <Answer turn={turn.number - 1} traveler={traveler}/>
      } else if field == "sign" {
        <SignText sign={turn.sign}/>
      } else {
        "{turn.number}"
      }
    }
  </data_table.Table>
  if @log.page_count > 1 { <data_table.Footer table={@log}/> }
}

// A traveler's column has their number for its field.
fn answer_column(traveler: Int) -> data_table.Column {
  label = look_of(game.flight, traveler).label
  data_table.column("{traveler}", label, sortable: false, has_data: false)
}

view Answer(turn: Int, traveler: Int) {
  if game.round.clues(traveler).get(turn) is some(clue) {
    <span class="answer" style.background-color={look_of(game.flight, traveler).coat}>
      if clue.edits == 0 { "Met" } else { "{clue.edits}" }
    </span>
  }
}
