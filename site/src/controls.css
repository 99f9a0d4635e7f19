h2 label {
  display: inline;
  font: inherit;
}

input[type="range"] { width: 100% }

.gas {
  display: flex;
  justify-content: space-between;
  font-variant-numeric: tabular-nums;
}

.gas strong { color: var(--foreground) }
