// The page's state, and everything that the player can do to it.
import router
import ../rules/flights { Flight }
import ../rules/forecast { Forecast }
import ../rules/link { Outcome, page_of, read_link }
import ../rules/notes { Notes }
import ../rules/shift { Shift, ShiftNumber }
import ./lettering
import ./save

pub var flight: Flight = save.shift.latest_flight()
pub live round = save.shift.round(@flight)
pub live hint = @round.hint(@flight)

// The notes on each traveler. An open list has none.
pub live notebook: List<Notes> = if @flight.access == :sealed {
  @round.notebook(@flight, @earlier_notes.get(@flight) else [])
} else {
  []
}

// Each flight's latest notes are kept, so that a new sign is the only one left to work through. An
// ending shows no notes, so none are worked out for it.
var earlier_notes = Map<Flight, List<Notes>>()

task keep_notes {
  run while not @round.is_over()
  restart on @notebook

  @earlier_notes[@flight] = @notebook
}

pub var is_report_open = false

// The player wants to leave one shift for another, and has yet to say yes to losing it.
data Request { from: ShiftNumber, to: ShiftNumber }

var request: Request? = none

// The shift that will start if the player says yes.
pub live asked: ShiftNumber? = if @request?.from == save.shift.number
    and save.shift.is_in_progress() {
  @request?.to
} else {
  none
}

// Another tab can finish the shift or start one. The question mustn't then come back unasked.
task drop_question {
  run while @request is not none and @asked is none

  @request = none
}

pub live complaint = lettering.complaint(@round.signs)

// A sign that would be refused has only its complaint.
pub live forecast: Forecast? = if @complaint is none {
  @round.forecast(try lettering.sign, @flight, @notebook)
} else {
  none
}

// A bad link stays in the address until the player moves on, so its notice outlasts a reload.
pub live is_link_bad = read_link(router.url) == :bad

task open_link {
  :to(number) = read_link(router.url) else return
  forget_link()
  start_or_ask(number, save.open_link(number))
}

// Takes the link out of the address and the history, so that a reload doesn't follow it again.
fn forget_link() {
  router.replace(Href.on_this_site(page_of(router.url)) else "/")
}

pub fn go_to(chosen: Flight) {
  if chosen == @flight { return }
  @flight = chosen
  lettering.put_away()
}

pub fn show_report(is_open: Bool) { @is_report_open = is_open }

// `given_up` is the shift that the player has said yes to losing, if they've been asked.
pub fn start_shift(number: ShiftNumber, take given_up: Shift? = none) {
  start_or_ask(number, save.start(number, given_up))
}

fn start_or_ask(number: ShiftNumber, outcome: Outcome?) {
  match outcome {
    some(:started) => show_new_shift()
    some(:needs_a_yes) => @request = Request { from: save.shift.number, to: number }
    some(:already_here) | none => {}
  }
}

fn show_new_shift() {
  @flight = :dawn
  @is_report_open = false
  move_on()
}

// Once a sign has been held up or a shift started, what led up to that is over.
fn move_on() {
  if @is_link_bad { forget_link() }
  lettering.put_away()
}

pub fn keep_shift() { @request = none }

pub fn hold_up() {
  sign = lettering.submit(@round.signs) else return
  if not save.play(@flight, :hold_up(sign)) { return }
  move_on()
  if @round.is_over() { Window.focus("result") }
}

pub fn take_hint() {
  if not @round.has_hint() { _ = save.play(@flight, :take_hint) }
}
