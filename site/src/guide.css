[role="group"] {
  display: grid;
  grid-template-columns: 1fr 1fr;
  gap: 0.4rem;
}

.fact { min-height: 2.8em }
