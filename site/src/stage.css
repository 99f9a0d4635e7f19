.globe {
  grid-area: globe;
  place-self: end center;
  width: var(--globe-width);
  aspect-ratio: 224 / 262;
  cursor: pointer;
  touch-action: none;
  user-select: none;
  -webkit-tap-highlight-color: transparent;
}

/* The globe paints a ring of its own where the keyboard will touch it. */
.globe:focus-visible { outline: none }
