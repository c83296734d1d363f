// The number that a traveler says. edits.stet proves that it's what the game says it is: the
// smallest number of insertions, deletions and replacements that turn the sign into the name.

// Levenshtein's recurrence, which looks at what becomes of the last letter of each word.
pub spec fn fewest(sign: [u8], name: [u8]) -> Int {
  claim result >= sign.size - name.size and result >= name.size - sign.size
  claim result <= max(sign.size, name.size)

  if sign.size == 0 { return name.size }
  if name.size == 0 { return sign.size }
  sign_start = sign[..sign.size - 1]
  name_start = name[..name.size - 1]
  mismatch = if sign[sign.size - 1] == name[name.size - 1] { 0 } else { 1 }
  by_pairing = fewest(sign_start, name_start) + mismatch
  by_deleting = fewest(sign_start, name) + 1
  by_inserting = fewest(sign, name_start) + 1
  min(by_pairing, min(by_deleting, by_inserting))
}

pub fn distance(sign: [u8], name: [u8]) -> Int {
  claim result == fewest(sign, name)

  // row[j] is the distance from the part of the sign that's been read to the name's first j
  // letters.
  var row = List.filled_by(name.size + 1, j => j)
  for i, letter in sign {
    invariant every j in 0..=name.size { row[j] == fewest(sign[..i], name[..j]) }

    var next: List<Int> = [i + 1]
    for j, wanted in name {
      invariant every k in 0..=j { next[k] == fewest(sign[..i + 1], name[..k]) }

      mismatch = if letter == wanted { 0 } else { 1 }
      next.push(min(row[j] + mismatch, min(row[j + 1], next[j]) + 1))
    }

    row = next
  }

  row[name.size]
}
