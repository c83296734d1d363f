pub const longest_sign = 10

// A sign may be blank.
pub type Sign = Text where it.size <= longest_sign and it.bytes.all(letter => letter is 'A'..='Z')

// Reads what the player typed, in either case.
pub fn read_sign(typed: Str) -> Sign? { Sign.of(typed.trim().upper_ascii()) }

expect read_sign(" Mara ") == "MARA"
expect read_sign("") == ""
expect read_sign("abcdefghij") == "ABCDEFGHIJ"
expect read_sign(each("abcdefghijk", "MA RA", "R2", "Zoë")) is none
