.logbook { scroll-margin: 0.75rem }

/* It gets the focus when a catch is deleted, which someone who uses the keys has to see. */
.logbook:focus-visible {
  border-radius: 0.25rem;
  outline: 2px solid var(--ring);
  outline-offset: 0.4rem;
}

.heading {
  display: flex;
  align-items: baseline;
  justify-content: space-between;
}

ul {
  display: grid;
  gap: 0.5rem;
  margin: 0;
  padding: 0;
}

li {
  display: flex;
  align-items: center;
  gap: 0.4rem;
  margin: 0;
}

li > button { flex: none }

.thumbnail {
  width: 3.25rem;
  padding: 0;
  border-radius: 0.4rem;
  cursor: zoom-in;
}

img {
  display: block;
  width: 100%;
}

.facts .note { font-size: 0.75rem }

.facts,
.caption {
  display: grid;
  flex: 1;
}

.damaged { flex: 1 }

/* It's as large as the window allows, with the whole picture in sight. */
.enlargement {
  width: min(100vw - 1rem, max(20rem, (100dvh - 7rem) * 224 / 262 + 2rem));
  max-width: none;
  max-height: calc(100dvh - 1rem);
  padding: 1rem;
  border: 1px solid #ffffff1f;
  background: #05060f;
}

header {
  display: flex;
  align-items: center;
  gap: 0.4rem;
}
