import ./views/board { Board }

view Page() {
  <div class="page">
    <header>
      <h1>"Where the Water Runs"</h1>
      <p class="muted wide-only">"A drill in reading contours"</p>
    </header>
    <main>
      <section class="map-sheet"><Board/></section>
    </main>
  </div>
}
