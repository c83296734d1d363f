// The arrivals board, which chooses a flight.
import icons { Icon }
import widgets/tabs
import ../rules/flights { Flight }
import ../state/game
import ../state/save

pub view Board() {
  <tabs.Tabs
    id="flights"
    class="board"
    aria-label="Arrivals"
    items={Flight.all}
    selected={game.flight}
    on.select={game.go_to(value)}
  >
    view label(flight) { <Arrival flight={flight}/> }
  </tabs.Tabs>
}

view Arrival(flight: Flight) {
  live round = save.shift.round(flight)

  <span class="time">{flight.time}</span>
  <span class="origin">{flight.origin}</span>
  <span class="state">
    if @round.is_over() {
      <Stars count={save.shift.stars_for(flight)}/>
    } else {
      "{@round.waiting().size} waiting"
      if flight.access == :sealed { <Icon name={icons.lock}/> }
    }
  </span>
}

pub view Stars(count: Int) {
  <span class="stars" role="img" aria-label="{count} of 3 stars">
    for star in 0..3 { <span class.won={star < count}>"★"</span> }
  </span>
}
