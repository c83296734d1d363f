// The flight that's on show, and the player's moves on it.
import ../rules/flights { Flight }
import ./address
import ./lettering
import ./save

pub var flight: Flight = save.shift.latest_flight()
pub var is_report_open = false

pub live round = save.shift.round(@flight)
pub live hint = @round.hint(@flight)
pub live complaint = lettering.complaint(@round.signs)

pub fn go_to(chosen: Flight) {
  if chosen == @flight { return }
  @flight = chosen
  lettering.put_away()
}

pub fn show_report(is_open: Bool) { @is_report_open = is_open }

pub fn hold_up() {
  sign = lettering.submit(@round.signs) else return
  if not save.play(@flight, :hold_up(sign)) { return }
  move_on()
  if @round.is_over() { Window.focus("result") }
}

pub fn take_hint() {
  if not @round.has_hint() { _ = save.play(@flight, :take_hint) }
}

internal fn show_new_shift() {
  @flight = :dawn
  @is_report_open = false
  move_on()
}

// What's cleared away once a sign has been held up or a shift started.
fn move_on() {
  address.forget_bad_link()
  lettering.put_away()
}
