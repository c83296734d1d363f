// The number that a traveler says. edits.stet proves that it's what the game says it is: the
// smallest number of insertions, deletions and replacements that turn the sign into the name.

// Levenshtein's recurrence, which looks at what becomes of the last letter of each word.
pub spec fn fewest(sign: [u8], name: [u8]) -> Int {
  claim result >= sign.size - name.size and result >= name.size - sign.size
  claim result <= max(sign.size, name.size)

  if sign.size == 0 { return name.size }
  if name.size == 0 { return sign.size }
  sign_start = sign[..sign.size - 1]
  name_start = name[..name.size - 1]
  mismatch = if sign[sign.size - 1] == name[name.size - 1] { 0 } else { 1 }
  by_pairing = fewest(sign_start, name_start) + mismatch
  by_deleting = fewest(sign_start, name) + 1
  by_inserting = fewest(sign, name_start) + 1
  min(by_pairing, min(by_deleting, by_inserting))
}

pub fn distance(sign: [u8], name: [u8]) -> Int {
  claim result == fewest(sign, name)

  // row[j] is the distance from the part of the sign that's been read to the name's first j + 1
  // letters. It's overwritten in place, since a hint can ask for 90,000 distances.
  var row = List.filled_by(name.size, j => j + 1)
  for i, letter in sign {
    // The row is that of the sign's letters so far.
    invariant every j in 0..name.size { row[j] == fewest(sign[..i], name[..j + 1]) }

    var corner = i, left = i + 1
    for j, wanted in name {
      invariant corner == fewest(sign[..i], name[..j]) and left == fewest(sign[..i + 1], name[..j])

      // The start of the row has taken in this letter.
      invariant every k in 0..j { row[k] == fewest(sign[..i + 1], name[..k + 1]) }

      // The rest of the row is still that of the letter before.
      invariant every k in j..name.size { row[k] == fewest(sign[..i], name[..k + 1]) }

      mismatch = if letter == wanted { 0 } else { 1 }
      left = min(corner + mismatch, min(row[j], left) + 1)
      corner = row[j]
      row[j] = left
    }
  }

  row.last() else sign.size
}
