// Puts one traveler's answers together. Nothing here is told who they are, or which names are
// listed.
import ./clues { Clue, candidates, fits, sifts_in_stages }
import ./flights { Flight }
import ./lists { sorted_list }
import ./orders { Order, appear_in_order, order_in }
import ./spellings { spellings }

const most_shown = 8

pub type Notes {
  internal readonly flight: Flight,
  internal readonly clues: List<Clue>,
  pub readonly fitting: List<Text>,
}
  claim @fitting == candidates(spellings(@flight), @clues)

  // These are just the words that could be the name, for all that the player has been told. Each is
  // there once, so their number is right too.
  claim every word: Text {
    @fitting.has(word) == (@flight.is_spelling(word) and fits(word, @clues))
  }
  claim @fitting.all_distinct(word => word) and @fitting.is_sorted()

internal fn Notes.new(flight: Flight, take clues: List<Clue>) -> Notes {
  claim result.flight == flight and result.clues == clues

  // Before any answer, every spelling fits.
  Notes { flight, clues: [], fitting: spellings(flight) }.continued_to(clues)
}

// The notes on a longer run of answers. It sifts only by the ones that are new.
internal fn Notes.continued_to(self, take clues: List<Clue>) -> Notes {
  proved require clues.starts_with(@clues)
  claim result.flight == @flight and result.clues == clues

  // These notes have done the first stage.
  prove @clues == clues[..@clues.size]
  proof sifts_in_stages(spellings(@flight), clues, @clues.size)
  fitting = candidates(@fitting, clues[@clues.size..])
  prove fitting == spellings(@flight).filter(word => fits(word, clues))
  Notes { flight: @flight, clues, fitting }
}

// The spellings themselves, once there are few enough to choose from.
pub fn Notes.shortlist(self) -> List<Text> {
  claim if @fitting.size <= 8 { result == @fitting } else { result.is_empty() }

  if @fitting.size <= most_shown { @fitting } else { [] }
}

// It's none until every spelling that fits has the same length.
pub fn Notes.length(self) -> Int? {
  claim every size: Int {
    (result == size) == (not @fitting.is_empty() and every word in @fitting { word.size == size })
  }

  size = (try @fitting.first()).size
  if @fitting.all(word => word.size == size) { size } else { none }
}

// How many times a name has some letter.
pub data Count { least: Int, most: Int }

pub fn Notes.count(self, letter: u8) -> Count {
  require not @fitting.is_empty()
  claim every word in @fitting {
    result.least <= word.bytes.count(other => other == letter) <= result.most
  }

  claim any word in @fitting { word.bytes.count(other => other == letter) == result.least }
  claim any word in @fitting { word.bytes.count(other => other == letter) == result.most }

  counts = @fitting.map(word => word.bytes.count(other => other == letter))
  (some(least), some(most)) = (counts.min(), counts.max()) else panic("no spelling fits")
  Count { least, most }
}

// The letters that each place in the name could have. There are no places until the length is
// settled.
pub fn Notes.places(self) -> List<List<u8>> {
  claim result.size == (@length() else 0)
  claim every at, letters in result {
    letters.is_sorted() and letters.all_distinct(letter => letter) and every letter: u8 {
      letters.has(letter) == any word in @fitting { word[at] == letter }
    }
  }

  length = @length() else return []
  List.filled_by(length, at => letters_at(at, @fitting))
}

fn letters_at(at: Int, words: [Text]) -> List<u8> {
  require every word in words { 0 <= at < word.size }
  claim every letter: u8 {
    result.has(letter) == any word in words { word[at] == letter }
  }

  claim result.all_distinct(letter => letter) and result.is_sorted()

  sorted_list(Set.of(words.map(word => word[at])))
}

// What each short sign says of the order of the letters, even one from before the length was
// settled.
pub fn Notes.orders(self) -> List<Order> {
  claim every order in result {
    every word in @fitting { appear_in_order(order.letters, word) == order.is_found }
  }

  length = @length() else return []
  @clues.filter_map(clue => order_in(clue, length))
}
