import ./game
import ./views/desk { Desk }
import ./views/scene { Scene }
import ./views/sign_log { SignLog }

view Page() {
  <div class="page dark">
    <header class="masthead">
      <h1>"The Name at Arrivals"</h1>
    </header>
    <main>
      <Scene/>
      if not game.round.is_over() { <Desk/> }
      if not game.round.signs.is_empty() { <SignLog/> }
    </main>
  </div>
}
