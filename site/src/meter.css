.outlet-finger { --tint: #ffd9d2 }
.outlet-foil { --tint: #9fb4ff }
.outlet-storm { --tint: #ffc247 }
.outlet-glass { --tint: #f0384e }

.bar {
  display: flex;
  height: 1.25rem;
  overflow: hidden;
  border-radius: 0.3rem;
}

.bar span {
  flex-basis: 0;
  background: var(--tint);
  box-shadow: inset -1px 0 #0a0812;
  transition: flex-grow 200ms linear, background-color 200ms;
}

dl {
  display: grid;
  grid-auto-columns: 1fr;
  grid-auto-flow: column;
  gap: 0.5rem;
  margin: 0;
}

dt {
  color: var(--muted-foreground);
  font-size: 0.8rem;
  white-space: nowrap;
}

dd {
  margin: 0;
  color: var(--tint);
  font-size: 1.6rem;
  font-variant-numeric: tabular-nums;
  line-height: 1.15;
}
