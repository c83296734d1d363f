// Starting a shift, from the report or by a link, and the question that may have to come first.
import ../rules/link { Outcome }
import ../rules/shift { Shift, ShiftNumber }
import ./address
import ./game
import ./save

// The player wants to leave one shift for another, and has yet to say yes to losing it.
data Request { from: ShiftNumber, to: ShiftNumber }

var request: Request? = none

// The shift that will start if the player says yes.
pub live asked: ShiftNumber? = if @request?.from == save.shift.number
    and save.shift.is_in_progress() {
  @request?.to
} else {
  none
}

// `given_up` is the shift that the player has said yes to losing, if they've been asked.
pub fn start(number: ShiftNumber, take given_up: Shift? = none) {
  show_or_ask(number, save.start(number, given_up))
}

task open_link {
  number = address.take_link() else return
  show_or_ask(number, save.open_link(number))
}

fn show_or_ask(number: ShiftNumber, outcome: Outcome?) {
  match outcome {
    some(:started) => game.show_new_shift()
    some(:needs_a_yes) => @request = Request { from: save.shift.number, to: number }
    some(:already_here) | none => {}
  }
}

pub fn cancel() { @request = none }

// Another tab can finish the shift or start one. The question mustn't then come back unasked.
task drop_question {
  run while @request is not none and @asked is none

  @request = none
}
