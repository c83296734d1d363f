// Draws a sign above a name, with a mark between them wherever there's an edit.
import ../rules/lineup { Column, line_up }

const column_width = 30

table Mark | symbol: Str {
  kept     | "|"
  replaced | "↓"
  inserted | "+"
  deleted  | "×"
}

table mark_for(column: Column) -> Mark {
  :keep(_)       => :kept
  :replace(_, _) => :replaced
  :insert(_)     => :inserted
  :delete(_)     => :deleted
}

pub view Alignment(sign: Str, name: Str) {
  live columns = line_up(sign, name)
  live width = @columns.size * column_width

  <svg
    class="alignment"
    viewBox="0 0 {@width} 76"
    width={@width}
    role="img"
    aria-label="“{sign}” to “{name}”: {tally(sign, name)}"
  >
    for at, column in @columns key at {
      <g class={mark_for(column).name} transform="translate({at * column_width + 15} 0)">
        <rect x="-14" width="28" height="76" rx="6"/>
        <text class="top" y="23">{shown(column.on_sign())}</text>
        <text class="symbol" y="43">{mark_for(column).symbol}</text>
        <text class="bottom" y="66">{shown(column.in_name())}</text>
      </g>
    }
  </svg>
}

fn shown(letter: u8?) -> Text {
  if letter is some(byte) { "{Char(byte)}" } else { "·" }
}

// Says how many edits of each kind the line-up has, as in "2 replaced, 1 deleted".
pub fn tally(sign: Str, name: Str) -> Text {
  if sign == name { return "no edits" }
  marks = line_up(sign, name).map(mark_for)
  Mark.all
    .filter(mark => mark != :kept and marks.has(mark))
    .map(mark => "{marks.count(other => other == mark)} {mark.name}")
    .join(", ")
}

pub view Legend() {
  <ul class="legend">
    for mark in Mark.all {
      <li><span class={mark.name}>{mark.symbol}</span>{mark.name}</li>
    }
  </ul>
}
