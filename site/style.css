@import "stet/look";

@palette { color: #3cc4dc }

:root {
  --font-heading: "Iowan Old Style", "Palatino Linotype", Palatino, Georgia, serif;
  --night: #0a1c22;
  --mist: #eafcff;
  --penalty: #ffb4a2;
}

main {
  display: grid;
  grid-template-columns: minmax(0, 1fr);
  gap: 1rem;
  max-width: 92rem;
  margin-inline: auto;
  padding: 1rem clamp(0.6rem, 2vw, 1.5rem) 4rem;
  font-variant-numeric: tabular-nums;
}

h1 { font-size: 1.75rem; font-style: italic; font-weight: 500 }
h2 { font-size: 1.4rem; font-weight: 500 }
