@import "stet/look";

@palette { color: #f0384e }

:root {
  --font-heading: "Iowan Old Style", "Palatino Linotype", Palatino, Georgia, serif;
  background: #05060f;
}

/* The globe stands in the middle, as large as the window allows, between the title and the panel. */
.room {
  --globe-width: min(97dvh * 224 / 262, 100vw - 38rem);

  display: grid;
  grid-template: "title globe panel" 100dvh / 1fr var(--globe-width) 1fr;
  max-width: none;
  padding: 0;
  background: none;
}

.room > * { position: relative }

.room > header {
  grid-area: title;
  max-width: 23rem;
  padding: 2rem 0 0 2rem;
}

h1 {
  font-size: 1.5rem;
  font-weight: 400;
  line-height: 1.1;
}

h1 em {
  display: block;
  color: #ff5c6a;
  font-size: 1.6em;
  text-shadow: 0 0 1.2em #ff223c99;
}

.room > header p {
  margin-top: 0.75rem;
  color: #b9b4cc;
}

.panel {
  grid-area: panel;
  place-self: center end;
  display: grid;
  gap: 1.25rem;
  width: min(20rem, 100% - 1.5rem);
  max-height: calc(100dvh - 2rem);
  margin-right: 1.5rem;
  padding: 1.25rem;
  overflow-y: auto;
  border: 1px solid #ffffff14;
  border-radius: 1rem;
  background: #0a0812d9;
}

.panel section {
  display: grid;
  gap: 0.6rem;
}

.panel h2 {
  color: #d9d3e8;
  font: 600 0.72rem var(--font-sans);
  letter-spacing: 0.1em;
  text-transform: uppercase;
}

.note {
  color: var(--muted-foreground);
  font-size: 0.8rem;
  line-height: 1.4;
}
