/* The hidden word scrolls with its table, and so doesn't widen the page. */
.about { position: relative }
.sr-only { user-select: none }
