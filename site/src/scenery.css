.scenery {
  position: relative;
  grid-area: 1 / 1 / globe-end / -1;
  overflow: hidden;
}

canvas {
  position: absolute;
  inset: 0;
  width: 100%;
  height: 100%;
  object-fit: cover;
  object-position: left bottom;
}

.flash { opacity: 0.7 }

.fading { animation: fade 7.5s ease-in forwards }

@keyframes fade {
  0% { opacity: 0 }
  3% { opacity: 1 }
  100% { opacity: 0 }
}

@media (prefers-reduced-motion: reduce) {
  .fading { animation: none }
}

/* The far edge of the desk passes behind the globe's stand. */
.desk {
  position: absolute;
  inset: auto 0 0;
  height: calc(var(--globe-width) * 0.135);
  border-top: 1px solid #ff6a7826;
  background:
    radial-gradient(calc(var(--globe-width) * 0.9) 130% at 50% 30%, #ff2a402b, transparent),
    linear-gradient(#150b10, #080509);
}
