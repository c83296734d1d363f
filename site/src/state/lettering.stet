// The sign that's being lettered, until it's held up or put away.
import ../rules/sign { Sign, longest_sign, read_sign }

// It's none until the player starts, which isn't the same as a blank sign, so pressing Enter twice
// doesn't hold one up by accident.
pub var draft: Text? = none
pub live sign: Sign? = read_sign(try @draft)

var was_too_soon = false

// Why the draft can't be held up, on a flight where these signs have been.
internal fn complaint(used: [Text]) -> Text? {
  if @draft is none {
    if @was_too_soon { "Letter a sign first, or choose Blank." } else { none }
  } else if @sign is some(sign) {
    if used.has(sign) { "You've already held that one up." } else { none }
  } else {
    "A sign takes up to {longest_sign} letters, from A to Z."
  }
}

// The player wants to hold the sign up. This gives it, unless there's now a complaint.
internal fn submit(used: [Text]) -> Sign? {
  @was_too_soon = @draft is none
  if complaint(used) is none { @sign } else { none }
}

internal fn put_away() {
  @draft = none
  @was_too_soon = false
}

pub fn letter(text: Str) { @draft = text }

// Letters a whole sign that the player has picked, so that Enter will hold it up.
pub fn suggest(picked: Str) {
  @draft = picked
  Window.focus("hold-up")
}

pub fn add_letter(key: Str) {
  so_far = @draft else ""
  if so_far.size < longest_sign { @draft = so_far + key }
}

pub fn rub_out() {
  letters = (@draft else return).chars.list()
  @draft = letters[..max(letters.size - 1, 0)].map(char => "{char}").join("")
}
