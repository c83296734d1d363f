// The notebook of the flight that's on show.
import ../rules/flights { Flight }
import ../rules/notes { Notes }
import ./game

// The notes on each traveler. An open list has none.
pub live notes: List<Notes> = if game.flight.access == :sealed {
  game.round.notebook(game.flight, @earlier_notes.get(game.flight) else [])
} else {
  []
}

// Each flight's latest notes are kept, so that a new sign is the only one left to work through. An
// ending shows no notes, so none are worked out for it.
var earlier_notes = Map<Flight, List<Notes>>()

task keep_notes {
  run while not game.round.is_over()
  restart on @notes

  @earlier_notes[game.flight] = @notes
}
