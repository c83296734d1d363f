// The screen for one flight.
import ../rules/flights { Flight }
import ../state/game
import ./desk { Desk }
import ./ending { LineUps, Result }
import ./notebook { Notebook }
import ./passenger_list { PassengerList }
import ./scene { Scene }
import ./sign_log { SignLog }

pub view Gate() {
  live is_over = game.round.is_over()

  <div class="briefing">
    <p>{briefing(game.flight)}</p>
    <p class="tally">
      <b>"{game.round.signs.size.with_noun("sign", "signs")}"</b>" · par {game.flight.par}"
    </p>
  </div>
  <div class="gate" class.over={@is_over}>
    <div class="floor">
      <Scene/>
      if not @is_over { <Desk/> }
    </div>
    <section class="clipboard light">
      if @is_over {
        <Result/>
      } else if game.flight.access == :open {
        <PassengerList/>
      } else {
        <Notebook/>
      }
    </section>
    if not @is_over and not game.round.signs.is_empty() { <div class="history"><SignLog/></div> }
  </div>

  // Another tab can put a shorter flight in this one's place, and the key then goes back to page 1.
  if @is_over { <LineUps key={game.round.signs}/> }
}

table briefing(flight: Flight) -> Str {
  :dawn      => "You've lost the slip with your passenger's name. Hold up a sign, and they'll say only how many letters you'd have to insert, delete or replace."
  :morning   => "This list is longer. A sign needn't be a name, so try nonsense, and look for one that leaves only small groups."
  :noon      => "The airline won't show you this list. Use nonsense signs to learn the name's length, then its letters, and then their order."
  :afternoon => "Three travelers, and all of them answer every sign. Each one joins you when you hold up their name."
  :dusk      => "It's a family reunion, and every name has six letters. Look for signs that help with all three travelers at once."
  :midnight  => "The last flight has three travelers and a sealed list. Make each sign count three times."
}
