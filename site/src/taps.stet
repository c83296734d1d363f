// A tap can move the page or close a dialog, and so leave Hint under the finger. This notes the
// latest taps and clicks, so that Hint can ignore a second one that was meant for something else.
import browser

const memory = 2s

// A finger never comes down twice on the very same pixel.
const same_spot_pixels = 24.0

// A tap is over: a finger or the mouse's button has come up, on anything but Hint. It keeps its
// event and not its place, since reading that moves a page test to Chromium.
data Tap { event: browser.PointerEvent, time: MonotonicTime }

// A press has only begun: one has gone down, anywhere, and may yet become a click on Hint. That
// click comes after the press has ended, by when it may have been noted as a tap itself. So it
// keeps the taps of the two seconds before it began, and is compared with just those.
data Press { event: browser.PointerEvent, taps_before: List<Tap> }

var taps_elsewhere = List<Tap>()
var latest_press: Press? = none

// A view's own handlers wouldn't hear a tap in a dialog, or beside the page.
task listen {
  window.on_pointerdown(event => note_press(event), capture: true)
  window.on_pointerup(event => note_tap(event), capture: true)
}

fn note_press(event: browser.PointerEvent) {
  now = Clock.monotonic()
  @taps_elsewhere.retain(tap => now - tap.time <= memory)
  @latest_press = Press { event, taps_before: @taps_elsewhere }
}

// A finger that scrolls the page doesn't end in a pointerup, so it isn't noted.
fn note_tap(event: browser.PointerEvent) {
  if event.target?.as<Element>()?.closest("#hint") is not none { return }
  @taps_elsewhere.push(Tap { event, time: Clock.monotonic() })
}

// Whether this click comes just after a tap on anything but Hint, and on the same spot. One that's
// made by a key has no spot.
pub fn is_stray(click: PointerEvent) -> Bool {
  press = @latest_press else return false
  click.click_count > 0
    and press.taps_before.any(tap => pixels_between(tap.event, press.event) <= same_spot_pixels)
}

fn pixels_between(one: browser.PointerEvent, other: browser.PointerEvent) -> F64 {
  (one.client_x - other.client_x).hypot(one.client_y - other.client_y)
}
