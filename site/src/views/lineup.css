aside { --row: 3.3rem; display: flex; flex-direction: column; gap: 0.5rem; padding: 0.9rem }

/* Beside the river, the list takes the river's height and scrolls if it needs more. */
@media (min-width: 60rem) {
  aside { contain: size }
}

.scroller { flex: 1; overflow-y: auto }
ul { position: relative; height: calc(var(--rows) * var(--row)); margin: 0; padding: 0; list-style: none }
li { position: absolute; inset: 0 0 auto; margin: 0; translate: 0 calc(var(--rank) * var(--row)) }

@media (prefers-reduced-motion: no-preference) {
  li { transition: translate 0.3s }
}

.tile {
  display: flex;
  align-items: center;
  gap: 0.65rem;
  width: 100%;
  height: calc(var(--row) - 0.3rem);
  padding: 0 0.7rem;
  border: 1px solid transparent;
  border-radius: 0.6rem;
  background: color-mix(in srgb, var(--paint) 7%, var(--card));
  outline-offset: -2px;
}

.who { display: grid; flex: 1; line-height: 1.25; text-align: start }
.who > * { overflow: hidden; text-overflow: ellipsis; white-space: nowrap }
.doing { color: var(--muted-foreground) }
.total { color: var(--paint); font-size: 1.1rem; font-weight: 700 }

.tile:hover { border-color: color-mix(in srgb, var(--paint) 45%, transparent) }
.tile[aria-pressed="true"] { border-color: var(--paint); background: color-mix(in srgb, var(--paint) 18%, var(--card)) }
.hint { min-height: 2.8em; font-size: 0.85rem; line-height: 1.4; overflow-wrap: anywhere }
