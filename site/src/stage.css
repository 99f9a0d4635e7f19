.globe {
  grid-area: globe;
  place-self: end center;
  width: var(--globe-width);
  aspect-ratio: 224 / 262;
  cursor: pointer;
  touch-action: none;
  user-select: none;
  -webkit-tap-highlight-color: transparent;
}

/* The globe paints a ring of its own where the keyboard will touch it. */
.globe:focus-visible { outline: none }

/* These are written on the globe's stand. */
.invitation,
.sprite-name {
  grid-area: globe;
  place-self: end center;
  margin: 0 0 calc(var(--globe-width) * 0.1);
  color: #ffd9d2;
  font: italic calc(var(--globe-width) * 0.022 + 0.3rem) var(--font-heading);
  text-shadow: 0 0 0.8em #ff223c;
  pointer-events: none;
}

.sprite-name {
  margin-bottom: calc(var(--globe-width) * 0.085);
  color: #ffc247;
  font-size: calc(var(--globe-width) * 0.036 + 0.4rem);
}
