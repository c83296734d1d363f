// The Hint button, and the dispatcher's reply.
import fields
import icons { Icon }
import extra/data_table
import widgets/dialog
import ../rules/hint { Hint }
import ../state/game
import ../state/lettering
import ../taps
import ./words { SignText, sign_in_words }

pub view Radio() {
  var is_open = false

  // Another tab can end a hint. The next one mustn't then open here unasked.
  task close_with_hint {
    run while @is_open and game.hint is none

    @is_open = false
  }

  // A closing dialog gives the focus back to the Hint button, so the sign is lettered after that.
  action accept(sign: Text) {
    skip if running

    @is_open = false
    await next_draw()
    lettering.suggest(sign)
  }

  // A stray tap doesn't take the focus either, or the Enter that's meant for the sign would come
  // here.
  <button
    type="button"
    id="hint"
    on.mousedown={if taps.is_stray(event) { event.prevent_default() }}
    on.click={
      if taps.is_stray(event) { return }
      game.take_hint()
      @is_open = true
    }
  >
    <Icon name={icons.radio_tower}/>
    if game.round.hints.is_empty() { "Hint (costs a star)" } else { "Hint" }
  </button>
  if @is_open and game.hint is some(hint) {
    <dialog.Dialog aria-label="Hint" on.close={@is_open = false}>
      <h2>"Dispatch says to try {sign_in_words(hint.best)}"</h2>
      <p>
        "Dispatch has the list, but can't see who's waiting. Of the signs on offer, none leaves "
        "fewer names if the answer goes against you."
      </p>
      if game.flight.access == :sealed {
        <p>
          "These numbers count names on the sealed list. Your notebook counts every spelling, listed "
          "or not, so its numbers may be larger."
        </p>
      }
      <Offers hint={hint}/>
      <footer>
        <button type="button" on.click={@is_open = false}>"Close"</button>
        <button type="button" class="primary" autofocus on.click={accept(hint.best)}>
          "Letter it"
        </button>
      </footer>
    </dialog.Dialog>
  }
}

data Row { sign: Text, worst_case: Int }
Row is fields.Fields

view Offers(hint: Hint) {
  live rows = hint.offers.map(offer => Row { sign: offer.sign, worst_case: offer.worst_case })
  live most = @rows.map(row => row.worst_case).max() else 1
  live columns = [
    data_table.column("sign", "Sign"),
    data_table.column("worst_case", "Most names left"),
  ]
  live offers =
    data_table.table(@rows, row => "sign {row.sign}", @columns, default_sort: "worst_case")

  <data_table.Table table={@offers} label="Offered signs" cards={false} class="offers">
    view cell(row, field) {
      if field == "sign" {
        <SignText sign={row.sign}/>
      } else {
        <span
          class="bar"
          class.best={row.sign == hint.best}
          style.--share={F64(row.worst_case) / F64(@most)}
        >
          "{row.worst_case}"
        </span>
      }
    }
  </data_table.Table>
}
