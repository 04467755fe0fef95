import ./views/asking { Asking }
import ./views/board { Board }
import ./views/map_bar { MapBar }

view Page() {
  <div class="page">
    <header>
      <h1>"Where the Water Runs"</h1>
      <p class="muted wide-only">"A drill in reading contours"</p>
    </header>
    <main>
      <div>
        <Board/>
        <MapBar/>
      </div>
      <aside class="stack">
        <div class="card stack task"><Asking/></div>
      </aside>
    </main>
  </div>
}
