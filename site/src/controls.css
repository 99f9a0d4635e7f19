h2 label {
  display: inline;
  font: inherit;
}

input[type="range"] { width: 100% }

.segmented {
  display: flex;
  flex: 1;
  width: auto;
}

.segmented button { flex: 1 }

/* The advice keeps its room, so that the controls below it stay put when the tool changes. */
.advice { min-height: 2.8em }

.spread button { font-size: inherit }

.spread {
  display: flex;
  align-items: baseline;
  justify-content: space-between;
  font-variant-numeric: tabular-nums;
}

.gas strong { color: var(--foreground) }

.watch {
  flex: none;
  margin-right: 0.25rem;
  color: #d9d3e8;
  white-space: nowrap;
}

.strike,
.catch { flex: 1 }

/* A small window has no room for another row, and without their icons these fit beside the switch. */
@media (max-width: 78rem) {
  :is(.strike, .catch) :global(svg) { display: none }
}

button.catch.ready { box-shadow: inset 0 0 0 1px #ffc247 }

/* This keeps its room too. */
.answer {
  min-height: 1.4em;
  color: #ffc247;
}
