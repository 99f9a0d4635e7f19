[role="group"] {
  display: flex;
  gap: 0.4rem;
}

button {
  flex: 1;
  flex-direction: column;
  gap: 0.1rem;
  height: auto;
  padding: 0.25rem 0;
}

canvas {
  width: 2.5rem;
  height: 2.5rem;
}

.fact { min-height: 2.8em }
