// Sifting Vasiro's spellings by 100 answers takes too long to do at every sign, so new notes go on
// from notes that have already been made. Those come from two places:
// - After a sign, the page passes back each traveler's last notes, which leaves one answer to sift.
// - After a reload it has none. But travelers often answer alike for a while, and the notes on
//   those answers are made just once.
import ./clues { Clue }
import ./flights { Flight }
import ./notes { Notes }

// The notes on each traveler, from that traveler's answers.
internal fn notes_on_each(
  flight: Flight,
  answers: [List<Clue>],
  take earlier: List<Notes>,
) -> List<Notes> {
  // Whichever earlier notes it's given, they only save time.
  claim result.size == answers.size
  claim every at, notes in result { notes.flight == flight and notes.clues == answers[at] }

  for clues in answers {
    for shared in answers.map(others => turns_alike(clues, others)).sorted() {
      is_done = earlier.any(it => it.clues.size >= shared and can_reuse(it, flight, clues))
      if not is_done { earlier.push(make_notes(flight, clues[..shared], earlier)) }
    }
  }

  answers.map(clues => make_notes(flight, clues, earlier))
}

// Notes can be reused if they're on this flight, and these answers begin with theirs.
fn can_reuse(notes: Notes, flight: Flight, clues: [Clue]) -> Bool {
  notes.flight == flight and clues.starts_with(notes.clues)
}

// Goes on from the earlier notes that got furthest, if any can be reused.
fn make_notes(flight: Flight, take clues: List<Clue>, earlier: [Notes]) -> Notes {
  claim result.flight == flight and result.clues == clues

  reusable = earlier.filter(notes => can_reuse(notes, flight, clues))
  match reusable.max_by(notes => notes.clues.size) {
    some(notes) => notes.continued_to(clues)
    none => Notes(flight, clues)
  }
}

fn turns_alike(one: [Clue], other: [Clue]) -> Int {
  var turns = 0
  while turns < one.size and one[turns] == other.get(turns) { turns += 1 }
  turns
}
