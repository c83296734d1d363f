// The six flights of a shift. Each comes from an invented place, whose names use only a few
// letters.
import ./sign { is_sign }

// The player can't read a sealed list, and has to spell the name out from the answers.
pub type Access = open | sealed

pub table Flight | time: Str | origin: Str | consonants: Str | vowels: Str | shortest: Int
    | longest: Int | listed: Size | travelers: Size | access: Access | par: Int {
  dawn      | "06:40" | "Korima"  | "KLMR"  | "AIO" | 3 | 7 | 15  | 1 | :open   | 3
  morning   | "09:15" | "Selvadi" | "DLRSV" | "AEI" | 5 | 6 | 50  | 1 | :open   | 4
  noon      | "12:30" | "Tomeka"  | "KMNT"  | "AEO" | 4 | 5 | 200 | 1 | :sealed | 9
  afternoon | "16:05" | "Zuremal" | "JLMRZ" | "AEU" | 3 | 7 | 30  | 3 | :open   | 6
  dusk      | "19:50" | "Heviron" | "HLNRV" | "EIO" | 6 | 6 | 60  | 3 | :open   | 6
  midnight  | "23:55" | "Vasiro"  | "LRSV"  | "AIO" | 4 | 6 | 300 | 3 | :sealed | 15
}

pub fn Flight.alphabet(self) -> List<u8> {
  claim every letter: u8 {
    result.has(letter) == (@consonants.has(letter) or @vowels.has(letter))
  }

  claim every letter in result { 'A' <= letter <= 'Z' }

  concat([@consonants, @vowels]).sorted()
}

// One letter, repeated to the length of the longest name. The answer to it counts that letter.
pub fn Flight.run_of(self, letter: u8) -> Text {
  claim if 'A' <= letter <= 'Z' { is_sign(result) }

  "{Char(letter)}".repeat(@longest)
}

// What the page tells the player of a flight's names: their length, their letters, their rhythm,
// and that no consonant is the same as the consonant before it. A word like that is a spelling.
pub spec fn Flight.is_spelling(self, word: [u8]) -> Bool {
  @shortest <= word.size <= @longest
    and (every letter in word { @consonants.has(letter) or @vowels.has(letter) })
    and (every at in 1..word.size { @vowels.has(word[at]) != @vowels.has(word[at - 1]) })
    and every at in 2..word.size { @vowels.has(word[at]) or word[at] != word[at - 2] }
}

// The same rule, as code that the page can run.
pub fn Flight.passes_spelling_check(self, word: Str) -> Bool {
  claim result == @is_spelling(word)

  if not (@shortest <= word.size <= @longest) { return false }
  for at, letter in word.bytes {
    if not @alphabet().has(letter) { return false }
    if at > 0 and @vowels.has(letter) == @vowels.has(word[at - 1]) { return false }
    if at > 1 and not @vowels.has(letter) and letter == word[at - 2] { return false }
  }

  true
}

expect Flight.noon.passes_spelling_check(each("MOKO", "ATEMO", "KOMOK"))
expect not Flight.noon.passes_spelling_check(each("MOK", "MOKOMO", "KKKKK", "MOAK", "MOLO"))
expect not Flight.noon.passes_spelling_check(each("KOKO", "AKEK", "MOTAT"))
