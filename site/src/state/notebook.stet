// The notebook of the flight that's on show.
import ../rules/flights { Flight }
import ../rules/notes { Notes }
import ./game

// The notes on each traveler. An open list has none.
pub live notes: List<Notes> = if game.flight.access == :sealed {
  game.round.notebook(game.flight, @earlier_notes.get(game.flight) else [])
} else {
  []
}

// Each flight's latest notes. This only keeps them, and rules/reuse.stet decides which are of use.
var earlier_notes = Map<Flight, List<Notes>>()

// A live value is worked out only when it's read. An ending shows no notes, so this stops there.
task keep_notes {
  run while not game.round.is_over()
  restart on @notes

  @earlier_notes[game.flight] = @notes
}
