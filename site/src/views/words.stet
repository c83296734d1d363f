// Phrases that several views share.

pub fn sign_in_words(sign: Str) -> Text {
  if sign.is_empty() { "a blank sign" } else { sign }
}

pub fn edits_in_words(edits: Int) -> Text { edits.with_noun("edit", "edits") }

pub view SignText(sign: Str) {
  if sign.is_empty() { <i>"blank"</i> } else { <b class="lettered">{sign}</b> }
}
