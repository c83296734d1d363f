import widgets/tabs
import ./game
import ./views/board { Board }
import ./views/gate { Gate }

view Page() {
  <div class="page dark">
    <header class="masthead">
      <h1>"The Name at Arrivals"</h1>
    </header>
    <main>
      <Board/>
      <tabs.Panel id="flights"><Gate key={game.flight}/></tabs.Panel>
    </main>
  </div>
}
