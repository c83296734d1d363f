// The page's state, and everything that the player can do to it.
import router
import storage
import ./rules/flights { Flight }
import ./rules/forecast { Forecast }
import ./rules/link { follow_link, page_of, read_link }
import ./rules/notes { Notes }
import ./rules/shift { Move, Shift, ShiftNumber, start_afresh }
import ./rules/sign { Sign, longest_sign, read_sign }

live saved = storage.slot("shift", Shift(1))

pub live shift = @saved.value
pub live is_save_unreadable = @saved.is_unreadable or @link_replaced_unreadable_save
pub var flight: Flight = @shift.latest_flight()
pub live round = @shift.round(@flight)
pub live hint = @round.hint(@flight)

// The notes on each traveler. An open list has none.
pub live notebook: List<Notes> = if @flight.access == :sealed {
  @round.notebook(@flight, @earlier_notes.get(@flight) else [])
} else {
  []
}

// Each flight's latest notes are kept, so that a new sign is the only one left to work through. An
// ending shows no notes, so none are worked out for it.
var earlier_notes = Map<Flight, List<Notes>>()

task keep_notes {
  run while not @round.is_over()
  restart on @notebook

  @earlier_notes[@flight] = @notebook
}

// What's being lettered. It's none until the player starts, which isn't the same as a blank sign,
// so pressing Enter twice doesn't hold one up by accident.
pub var draft: Text? = none
pub live lettered: Sign? = read_sign(try @draft)

pub var is_report_open = false

// The player wants to leave one shift for another, and has yet to say yes to losing it.
data Request { from: ShiftNumber, to: ShiftNumber }

var request: Request? = none

// The shift that will start if the player says yes.
pub live asked: ShiftNumber? = if @request?.from == @shift.number and @shift.is_in_progress() {
  @request?.to
} else {
  none
}

// Another tab can finish the shift or start one. The question mustn't then come back unasked.
task drop_question {
  run while @request is not none and @asked is none

  @request = none
}

var was_too_soon = false

pub live complaint: Text? = if @draft is none {
  if @was_too_soon { "Letter a sign first, or choose Blank." } else { none }
} else if @lettered is some(sign) {
  if @round.signs.has(sign) { "You've already held that one up." } else { none }
} else {
  "A sign takes up to {longest_sign} letters, from A to Z."
}

// A sign that would be refused has only its complaint.
pub live forecast: Forecast? = if @complaint is none {
  @round.forecast(try @lettered, @flight, @notebook)
} else {
  none
}

// A bad link stays in the address until the player moves on, so its notice outlasts a reload.
pub live is_link_bad = read_link(router.url) == :bad

// A link saves its shift at once, before the player could see that the old save was unreadable.
var link_replaced_unreadable_save = false

task open_link {
  :to(number) = read_link(router.url) else return
  forget_link()
  @link_replaced_unreadable_save = @saved.is_unreadable
  match @saved.change(it => follow_link(edit it, number)) {
    :started => @flight = :dawn
    :already_here => {}
    :needs_a_yes => @request = Request { from: @shift.number, to: number }
  }
}

// Takes the link out of the address and the history, so that a reload doesn't follow it again.
fn forget_link() {
  router.replace(Href.on_this_site(page_of(router.url)) else "/")
}

pub fn go_to(chosen: Flight) {
  if chosen == @flight { return }
  @flight = chosen
  put_sign_away()
}

pub fn show_report(is_open: Bool) { @is_report_open = is_open }

// Starts the shift, or else asks first. It's the save that's judged and not what this tab shows,
// since another tab may have played on.
pub fn start_shift(number: ShiftNumber, take given_up: Shift? = none) {
  from = @shift.number
  if not change_shift(it => start_afresh(edit it, number, given_up)) {
    @request = Request { from, to: number }
    return
  }

  @flight = :dawn
  @is_report_open = false
  if @is_link_bad { forget_link() }
  put_sign_away()
}

pub fn keep_shift() { @request = none }

fn put_sign_away() {
  @draft = none
  @was_too_soon = false
}

pub fn letter(text: Str) { @draft = text }

// Letters a whole sign that the player has picked, so that Enter will hold it up.
pub fn suggest(sign: Str) {
  @draft = sign
  Window.focus("hold-up")
}

pub fn add_letter(key: Str) {
  so_far = @draft else ""
  if so_far.size < longest_sign { @draft = so_far + key }
}

pub fn rub_out() {
  letters = (@draft else return).chars.list()
  @draft = letters[..max(letters.size - 1, 0)].map(char => "{char}").join("")
}

pub fn hold_up() {
  @was_too_soon = @draft is none
  sign = @lettered else return
  if @complaint is not none { return }
  if not play(:hold_up(sign)) { return }
  if @is_link_bad { forget_link() }
  put_sign_away()
  if @round.is_over() { Window.focus("result") }
}

pub fn take_hint() {
  if not @round.has_hint() { _ = play(:take_hint) }
}

fn play(move: Move) -> Bool {
  current = @flight
  change_shift(it => {
    it.play(current, move)
    true
  })
}

// Another tab may have started a shift that this one hasn't heard of. The player didn't mean to
// change that one, so this then only brings the page up to date, and returns false.
fn change_shift(make_change: pure fn(edit Shift) -> Bool) -> Bool {
  @link_replaced_unreadable_save = false
  shown = @shift.number
  @saved.change(it => it.number == shown and make_change(edit it))
}
