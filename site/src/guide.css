[role="group"] {
  display: flex;
  gap: 0.4rem;
}

button {
  flex: auto;
  padding-inline: 0.3rem;
}

.fact { min-height: 2.8em }
