@import "stet/look";

@palette { color: #3cc4dc }

:root {
  --font-heading: "Iowan Old Style", "Palatino Linotype", Palatino, Georgia, serif;
  --night: #0a1c22;
  --mist: #eafcff;
  --penalty: #ffb4a2;
}

main {
  display: grid;
  grid-template-columns: minmax(0, 1fr);
  gap: 1rem;
  /* A short window gets a narrower page, so that the river and its controls fit on one screen. */
  max-width: clamp(70rem, 187dvh - 12rem, 100rem);
  margin-inline: auto;
  padding: 1rem clamp(0.6rem, 2vw, 1.5rem) 4rem;
  font-variant-numeric: tabular-nums;
}

h1, h2, p { margin: 0 }
h1 { font-size: 1.75rem; font-style: italic; font-weight: 500 }
h2 { font-size: 1.4rem; font-weight: 500 }

.panel { overflow: hidden; border: 1px solid var(--border); border-radius: 0.9rem; background: var(--card) }

.paint-1 { --paint: #ffc53d }
.paint-2 { --paint: #c4a7ff }
.paint-3 { --paint: #ff7a8a }
.paint-4 { --paint: #a3e858 }
.paint-5 { --paint: #ff9a4d }
.paint-6 { --paint: #7cc4ff }
.paint-7 { --paint: #ff9de2 }
.paint-8 { --paint: #5eead4 }
.paint-9 { --paint: #f4f08a }
.paint-0 { --paint: #d8b799 }
.paint-ghost { --paint: var(--mist) }

.bib {
  display: inline-grid;
  flex: none;
  place-items: center;
  min-width: 1.5rem;
  height: 1.5rem;
  border-radius: 0.75rem;
  background: var(--paint);
  color: var(--night);
  font: 700 0.8rem/1 var(--font-sans);
}

section.sheet { display: grid; grid-template-columns: minmax(0, 1fr); gap: 0.75rem; margin-top: 1.25rem }
header { display: flex; flex-wrap: wrap; align-items: center; justify-content: space-between; gap: 0.5rem 1rem }
.paddler { display: inline-flex; align-items: center; gap: 0.5rem; font-weight: 600 }
.penalty { color: var(--penalty) }
.sheet :is(th, td):last-child { padding-inline-end: 0.75rem }

@media (max-width: 639px) {
  h2 { font-size: 1.15rem }
  header .row { --gap: 0.3rem }
  header .row > button { gap: 0.2rem; padding-inline: 0.5rem; font-size: 0.85rem }

  /* A phone has no room for the Time and Behind columns. */
  .results tr > :is(:nth-child(3), :nth-child(6)) { display: none }
  .results :is(th, td) { padding-inline: 0.25rem }
}
