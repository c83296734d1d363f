import widgets/tabs
import ./game
import ./views/board { Board }
import ./views/gate { Gate }
import ./views/report { Report }

view Page() {
  <div class="page dark">
    <header class="masthead">
      <h1>"The Name at Arrivals"</h1>
      <button on.click={game.show_report(true)}>
        "Shift {game.shift.number} · ★ {game.shift.total_stars()}"
      </button>
    </header>
    <main>
      <Board/>
      <tabs.Panel id="flights"><Gate key={game.flight}/></tabs.Panel>
    </main>
    if game.is_report_open { <Report/> }
  </div>
}
