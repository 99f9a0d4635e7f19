.about {
  width: min(36rem, 100vw - 2rem);
  border: 1px solid #ffffff1f;
  color: #c9c3dc;
  background: #0e0b18;
}

header {
  display: flex;
  align-items: center;
  justify-content: space-between;
}

h2,
h3,
strong { color: #fff }

h2,
h3 {
  font-family: var(--font-heading);
  font-weight: 400;
}

h2 { font-size: 1.5rem }

h3 { font-size: 1.15rem }

.about :global(dl.shortcuts) {
  display: block;
  columns: 14rem;
  column-gap: 2rem;
}

.about :global(dl.shortcuts > *) { break-inside: avoid }

li + li { margin-top: 0.4rem }

li::marker { color: #ff5c6a }
