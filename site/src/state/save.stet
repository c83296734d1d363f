// The shift, which is saved in the browser and shared by its tabs. Only this file changes it.
import storage
import ../rules/flights { Flight }
import ../rules/link { Outcome, follow_link }
import ../rules/shift { Move, Shift, ShiftNumber, start_afresh }

live slot = storage.slot("shift", Shift(1))

pub live shift = @slot.value
pub live is_unreadable = @slot.is_unreadable or @was_unreadable_before_link

// A link saves its shift as the page opens, before the player could see that the old save was
// unreadable. So they go on being told until they change something themselves.
var was_unreadable_before_link = false

// Returns false if this tab was behind, and so nothing was played.
internal fn play(flight: Flight, move: Move) -> Bool {
  change(:player, it => it.play(flight, move)) is not none
}

// It's the save that's judged and not what this tab shows, since another tab may have played on.
internal fn start(number: ShiftNumber, take given_up: Shift?) -> Outcome? {
  change(:player, it => if start_afresh(edit it, number, given_up) {
    :started
  } else {
    :needs_a_yes
  })
}

internal fn open_link(number: ShiftNumber) -> Outcome? {
  change(:link, it => follow_link(edit it, number))
}

type Cause = player | link

// Another tab may have started a shift that this one hasn't heard of. The player didn't mean to
// change that one, so this then only brings the page up to date, and returns none. A link is meant
// for whichever shift is saved.
fn change<R: Owned>(cause: Cause, make_change: pure fn(edit Shift) -> R) -> R? {
  @was_unreadable_before_link = cause == :link and @slot.is_unreadable
  shown = @shift.number
  @slot.change(it => if cause == :link or it.number == shown { make_change(edit it) } else { none })
}
