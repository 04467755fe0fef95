import ./views/board { Board }
import ./views/map_bar { MapBar }

view Page() {
  <div class="page">
    <header>
      <h1>"Where the Water Runs"</h1>
      <p class="muted wide-only">"A drill in reading contours"</p>
    </header>
    <main>
      <div>
        <Board/>
        <MapBar/>
      </div>
    </main>
  </div>
}
