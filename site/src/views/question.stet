// The question before a shift in progress is cleared.
import widgets/dialog
import ../rules/shift { Shift, ShiftNumber }
import ../state/new_shift
import ../state/save

pub view Question() {
  next = new_shift.asked else return

  // If another tab plays on, the key puts the question afresh, with the focus back on keeping.
  <Stakes key={save.shift} shift={save.shift} next={next}/>
}

// Stet drops the second half of a double click for half a second. The yes also counts clicks, for a
// player whose double clicks are slower than that.
view Stakes(shift: Shift, next: ShiftNumber) {
  <dialog.AlertDialog
    aria-labelledby="question"
    aria-describedby="stakes"
    on.close={new_shift.cancel()}
  >
    <h2 id="question">"Clear shift {shift.number}?"</h2>
    <p id="stakes">
      "Shift {shift.number} has {shift.total_signs().with_noun("sign", "signs")} and "
      "{shift.total_stars().with_noun("star", "stars")} so far, and someone is still waiting. "
      "Once it's cleared, you can't get it back."
    </p>
    <footer>
      <button
        type="button"
        on.click={if event.click_count <= 1 { new_shift.start(next, given_up: shift) }}
      >
        "Clear it and start shift {next}"
      </button>
      <button type="button" class="primary" autofocus on.click={new_shift.cancel()}>
        "Keep this shift"
      </button>
    </footer>
  </dialog.AlertDialog>
}
