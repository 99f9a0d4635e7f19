.globe {
  grid-area: globe;
  align-self: end;
  width: 100%;
  aspect-ratio: 224 / 262;
  cursor: pointer;
  touch-action: none;
  user-select: none;
  -webkit-tap-highlight-color: transparent;
}
