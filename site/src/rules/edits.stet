// Says what an edit is, and proves that `fewest` is the smallest number of them that corrects a
// sign. None of this is built into the page.
import ./distance { fewest }

pub type Change = insert(u8) | delete | replace(u8)

// One change, at a position in the word.
pub spec data Edit { at: Int, change: Change }

// An edit at a position that the word doesn't have is wasted.
pub spec fn edited(word: [u8], step: Edit) -> [u8] {
  at = step.at
  match step.change {
    :insert(letter) if 0 <= at <= word.size => word[..at] + [letter] + word[at..]
    :delete if 0 <= at < word.size => word[..at] + word[at + 1..]
    :replace(letter) if 0 <= at < word.size => word[..at] + [letter] + word[at + 1..]
    else => word
  }
}

pub spec fn after_edits(word: [u8], steps: [Edit]) -> [u8] {
  if steps.size == 0 { word } else { after_edits(edited(word, steps[0]), steps[1..]) }
}

// No list of edits corrects the sign in fewer steps.
pub proof fn none_is_shorter(sign: [u8], steps: [Edit]) {
  claim steps.size >= fewest(sign, after_edits(sign, steps))

  if steps.size == 0 {
    zero_means_same(sign, sign)
  } else {
    none_is_shorter(edited(sign, steps[0]), steps[1..])
    one_edit_saves_one(sign, steps[0], after_edits(sign, steps))
  }
}

// Some list of exactly that many edits corrects it.
pub proof fn one_is_that_short(sign: [u8], name: [u8]) {
  claim corrections(sign, name).size == fewest(sign, name)
  claim after_edits(sign, corrections(sign, name)) == name

  corrects_start(sign, name, [])
}

pub proof fn zero_means_same(sign: [u8], name: [u8]) {
  claim (fewest(sign, name) == 0) == (sign == name)

  if sign.size > 0 and name.size > 0 {
    zero_means_same(sign[..sign.size - 1], name[..name.size - 1])
  }
}

// A shortest list of edits. It works from right to left, so no edit moves a later one's position.
pub spec fn corrections(sign: [u8], name: [u8]) -> [Edit] {
  claim result.size == fewest(sign, name)

  (n, m) = (sign.size, name.size)
  if n > 0 and fewest(sign, name) == fewest(sign[..n - 1], name) + 1 {
    return [Edit { at: n - 1, change: :delete }] + corrections(sign[..n - 1], name)
  }

  if m > 0 and fewest(sign, name) == fewest(sign, name[..m - 1]) + 1 {
    return [Edit { at: n, change: :insert(name[m - 1]) }] + corrections(sign, name[..m - 1])
  }

  if n == 0 or m == 0 { return [] }
  rest = corrections(sign[..n - 1], name[..m - 1])
  if sign[n - 1] == name[m - 1] { return rest }
  [Edit { at: n - 1, change: :replace(name[m - 1]) }] + rest
}

proof fn corrects_start(sign: [u8], name: [u8], done: [u8]) {
  claim after_edits(sign + done, corrections(sign, name)) == name + done

  (n, m) = (sign.size, name.size)
  if n > 0 and fewest(sign, name) == fewest(sign[..n - 1], name) + 1 {
    corrects_start(sign[..n - 1], name, done)
  } else if m > 0 and fewest(sign, name) == fewest(sign, name[..m - 1]) + 1 {
    longer = [name[m - 1]] + done
    corrects_start(sign, name[..m - 1], longer)
  } else if n > 0 and m > 0 {
    longer = [name[m - 1]] + done
    corrects_start(sign[..n - 1], name[..m - 1], longer)
  }
}

// This is the heart of the lower bound: no edit brings a sign more than one step closer.
proof fn one_edit_saves_one(sign: [u8], step: Edit, name: [u8]) {
  claim fewest(sign, name) <= fewest(edited(sign, step), name) + 1
}
