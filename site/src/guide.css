[role="group"] {
  display: flex;
  gap: 0.4rem;
}

.entry {
  position: relative;
  flex: 1;
}

.mark {
  position: absolute;
  inset: -0.25rem -0.2rem auto auto;
  display: flex;
  padding: 0.1rem;
  border-radius: 50%;
  color: #0a0812;
  background: #ffc247;
  pointer-events: none;
}

button {
  width: 100%;
  flex-direction: column;
  gap: 0.1rem;
  height: auto;
  padding: 0.25rem 0;
}

canvas {
  width: 2.5rem;
  height: 2.5rem;
}

.fact { min-height: 2.8em }
