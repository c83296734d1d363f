// Every sign so far and what each traveler said to it, with the newest first.
import fields
import extra/data_table
import ../game
import ./cast { look_of }
import ./words { SignText }

data Turn { number: Int, sign: Text }
Turn is fields.Fields

pub view SignLog() {
  live turns = List.filled_by(game.round.signs.size, turn => {
    Turn { number: turn + 1, sign: game.round.signs[turn] }
  })

  live columns = [data_table.column("number", "No."), data_table.column("sign", "Sign")]
    + game.round.travelers().map(answer_column)
  live log = data_table.table(
    @turns,
    turn => "{turn.number}",
    @columns,
    default_sort: "-number",
    is_paged: false,
  )

  <data_table.Table table={@log} label="Your signs" cards={false} class="sign-log">
    view cell(turn, field) {
      match field {
        "number" => "{turn.number}"
        "sign" => <SignText sign={turn.sign}/>
        else => <Answer
          turn={turn.number - 1}
          traveler={field.to_int() else panic("not a traveler")}
        />
      }
    }
  </data_table.Table>
}

// A traveler's column has their number for its field.
fn answer_column(traveler: Int) -> data_table.Column {
  label = look_of(game.flight, traveler).label
  data_table.column("{traveler}", label, sortable: false, has_data: false)
}

view Answer(turn: Int, traveler: Int) {
  if game.round.clues(traveler).get(turn) is some(clue) {
    <span class="answer" style.background-color={look_of(game.flight, traveler).coat}>
      if clue.edits == 0 { "Met" } else { "{clue.edits}" }
    </span>
  }
}
