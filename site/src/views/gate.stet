// The screen for one flight.
import ../game
import ./desk { Desk }
import ./passenger_list { PassengerList }
import ./scene { Scene }
import ./sign_log { SignLog }

pub view Gate() {
  <div class="gate">
    <div class="floor">
      <Scene/>
      if not game.round.is_over() { <Desk/> }
    </div>
    <section class="clipboard light"><PassengerList/></section>
    if not game.round.signs.is_empty() { <div class="history"><SignLog/></div> }
  </div>
}
