@import "stet/look";

@palette { color: #14629e; gray: warm }

/* The map is a printed sheet, so its inks are the same in light and dark. */
:root {
  --paper: #fbf6e9;
  --ink: #2f2a24;
  --contour: #8f5526;
  --water: #2272ae;
  --shallows: #b5d9ee;
  --runoff: #0a5fe0;
  --divide: #7a2fa8;
  --wrong: #d1261b;

  --background: light-dark(#f6f2e8, #12100e);
  --font-heading: "Iowan Old Style", "Palatino Linotype", Palatino, Georgia, "Liberation Serif", serif;

  /* How much larger the map's lines and lettering are drawn when the map itself is small. */
  --boost: 1;
  --zoomed-boost: 0.7;
}

svg { stroke-linecap: round; stroke-linejoin: round }

.page {
  --panel: 22rem;
  --map: max(30rem, (100dvh - 8.5rem) * 4 / 3);
  max-width: calc(var(--map) + var(--panel) + 4rem);
  margin-inline: auto;
  padding: 0 1.25rem 1rem;
}

.page > header { display: flex; align-items: center; gap: 1rem; min-height: 4rem }
.page > header h1 { margin: 0; font-size: 1.75rem; font-style: italic; font-weight: 600 }
.page > header p { margin: 0.4rem 0 0 }
.page > header button { margin-left: auto }

.page > main {
  display: grid;
  grid-template-columns: minmax(0, 1fr) var(--panel);
  gap: 1.5rem;
  align-items: start;
}

aside.stack, .task { --gap: 0.65rem }
aside .card { padding: 0.9rem 1rem }
.practice { align-self: start; justify-self: start }
.task h2 { font: 700 1.45rem / 1.15 var(--font-heading); outline: none }

@media (max-width: 56rem) {
  .page > main { grid-template-columns: minmax(0, 1fr); gap: 0.75rem }
}

@media (max-width: 36rem) {
  :root { --boost: 1.6; --zoomed-boost: 1.1 }
  .page { padding-inline: 0.5rem }
  .page > header { min-height: 3.25rem; gap: 0 }
  .page > header h1 { font-size: min(1.35rem, 5.8vw) }
}

/* On a phone held sideways, the map stays put, and the panel beside it scrolls by itself. */
@media (max-height: 30rem) and (min-width: 34rem) {
  :root { --boost: 1.6; --zoomed-boost: 1.1 }

  .page {
    --map: min(52vw, (100dvh - 5rem) * 4 / 3);
    display: grid;
    grid-template: auto minmax(0, 1fr) / var(--map) minmax(0, 1fr);
    column-gap: 0.5rem;
    max-width: none;
    height: 100dvh;
    padding: 0 0.5rem;
  }

  .page > main { display: contents }
  .map-side { grid-area: 1 / 1 / 3; padding-top: 0.5rem }
  .page > header { min-height: 2.5rem; gap: 0 }
  .page > header h1 { font-size: 1.05rem }
  .page > header p { display: none }

  #panel { overflow-y: auto; padding-bottom: 0.5rem }
  #panel .card { padding: 0.6rem 0.75rem }
  .task { --gap: 0.4rem }
  .task h2 { font-size: 1.15rem }
  .task .alert { padding: 0.35rem 0.6rem }
}
