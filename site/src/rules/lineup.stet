// Lines a sign up against a name, letter by letter, to show where each edit goes.
import ./distance { distance }

pub type Column = keep(u8) | replace(from: u8, to: u8) | insert(u8) | delete(u8)

pub fn Column.on_sign(self) -> u8? {
  match self {
    :keep(letter) | :replace(letter, _) | :delete(letter) => letter
    :insert(_) => none
  }
}

pub fn Column.in_name(self) -> u8? {
  match self {
    :keep(letter) | :replace(_, letter) | :insert(letter) => letter
    :delete(_) => none
  }
}

pub fn Column.is_edit(self) -> Bool { self is not :keep(_) }

// Where there's a choice, spare letters go at the right, so that the two words start together.
pub fn line_up(sign: [u8], name: [u8]) -> List<Column> {
  claim result.filter_map(column => column.on_sign()) == sign
  claim result.filter_map(column => column.in_name()) == name
  claim result.count(column => column.is_edit()) == distance(sign, name)

  if sign.is_empty() and name.is_empty() { return [] }
  (n, m) = (sign.size, name.size)
  edits = distance(sign, name)
  if n > 0 and edits == distance(sign[..n - 1], name) + 1 {
    return line_up(sign[..n - 1], name) + [Column.delete(sign[n - 1])]
  }

  if m > 0 and edits == distance(sign, name[..m - 1]) + 1 {
    return line_up(sign, name[..m - 1]) + [Column.insert(name[m - 1])]
  }

  (from, to) = (sign[n - 1], name[m - 1])
  last: Column = if from == to { :keep(from) } else { :replace(from, to) }
  line_up(sign[..n - 1], name[..m - 1]) + [last]
}
