pub const longest_sign = 10

// A sign may be blank.
pub type Sign = Text where it.size <= longest_sign and it.bytes.all(letter => letter is 'A'..='Z')

// Whether the player could letter this text.
pub spec fn is_sign(text: [u8]) -> Bool {
  text.size <= longest_sign and every letter in text { 'A' <= letter <= 'Z' }
}

// Reads what the player typed, in either case.
pub fn read_sign(typed: Str) -> Sign? {
  claim if is_sign(typed) { result == typed }

  // Small letters are held up as the same capitals, with none dropped or changed.
  claim if typed.size <= longest_sign and typed.bytes.all(key => key is 'a'..='z' | 'A'..='Z') {
    result is some(sign)
      and sign.size == typed.size
      and every at, key in typed.bytes { sign[at] == key or sign[at] == key - ('a' - 'A') }
  }

  Sign.of(typed.trim().upper_ascii())
}

expect read_sign(" Mara ") == "MARA"
expect read_sign("") == ""
expect read_sign("abcdefghij") == "ABCDEFGHIJ"
expect read_sign(each("abcdefghijk", "MA RA", "R2", "Zoë")) is none
