.scenery {
  position: relative;
  grid-area: 1 / 1 / globe-end / -1;
  overflow: hidden;
  container-type: size;
}

canvas {
  position: absolute;
  inset: 0;
  width: 100%;
  height: 100%;
  object-fit: cover;
  object-position: left bottom;
}

.flash { opacity: 0.7 }

.fading { animation: fade 7.5s ease-in forwards }

@keyframes fade {
  0% { opacity: 0 }
  3% { opacity: 1 }
  100% { opacity: 0 }
}

@media (prefers-reduced-motion: reduce) {
  .fading { animation: none }
}

/* The night is 1600 by 900 of these, and its cloud's top is 200 across and 280 up. */
.sprite {
  --unit: max(100cqw / 1600, 100cqh / 900);

  inset: auto auto calc(370 * var(--unit)) calc(80 * var(--unit));
  width: calc(240 * var(--unit));
  height: auto;
}

.sprite-blue_jet { bottom: calc(272 * var(--unit)) }

/* Here the globe hides that part of the sky, so the sprite goes higher, beside its shoulder. */
@media (max-width: 78rem), (orientation: portrait) {
  .sprite {
    inset: auto auto calc(var(--globe-width) * 0.975) max(0px, (100cqw - 21.5rem - var(--globe-width)) / 4);
    width: calc(var(--globe-width) * 0.2);
  }
}

/* The far edge of the desk passes behind the globe's stand. */
.desk {
  position: absolute;
  inset: auto 0 0;
  height: calc(var(--globe-width) * 0.135);
  border-top: 1px solid #ff6a7826;
  background:
    radial-gradient(calc(var(--globe-width) * 0.9) 130% at 50% 30%, #ff2a402b, transparent),
    linear-gradient(#150b10, #080509);
}
