import ./views/gate { Gate }

view Page() {
  <div class="page dark">
    <header class="masthead">
      <h1>"The Name at Arrivals"</h1>
    </header>
    <main><Gate/></main>
  </div>
}
