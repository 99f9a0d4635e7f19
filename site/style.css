@import "stet/look";

@palette { color: #f0384e; gray: cool }

:root {
  --font-heading: "Iowan Old Style", "Palatino Linotype", Palatino, Georgia, serif;
  background: #05060f;
}

/* The globe stands in the middle, as large as the window allows, between the title and the panel. */
.room {
  --globe-width: min(97dvh * 224 / 262, 100vw - 38rem);

  display: grid;
  grid-template: "title globe panel" 100dvh / 1fr var(--globe-width) 1fr;
  max-width: none;
  padding: 0;
  background: none;
}

/* These stand in front of the scenery. A dialog or a tooltip has to keep the position that it has. */
.room > :is(header, .globe, .invitation, .sprite-name, .panel) { position: relative }

.room > header {
  grid-area: title;
  max-width: 23rem;
  padding: 2rem 0 0 2rem;
}

h1 {
  font-size: 1.5rem;
  font-weight: 400;
  line-height: 1.1;
}

h1 em {
  display: block;
  color: #ff5c6a;
  font-size: 1.6em;
  text-shadow: 0 0 1.2em #ff223c99;
}

.room > header p {
  margin-top: 0.75rem;
  color: #b9b4cc;
}

.panel {
  grid-area: panel;
  place-self: center end;
  display: grid;
  gap: 1.25rem;
  width: min(20rem, 100% - 1.5rem);
  max-height: calc(100dvh - 2rem);
  margin-right: 1.5rem;
  padding: 1.25rem;
  overflow-y: auto;
  scrollbar-width: thin;
  border: 1px solid #ffffff14;
  border-radius: 1rem;
  background: #0a0812d9;
}

.panel section {
  display: grid;
  gap: 0.6rem;
}

.panel h2 {
  color: #d9d3e8;
  font: 600 0.72rem var(--font-sans);
  letter-spacing: 0.1em;
  text-transform: uppercase;
}

.note {
  color: var(--muted-foreground);
  font-size: 0.8rem;
  line-height: 1.4;
}

.panel button:not(.link) {
  color: #c9c3dc;
  background: #ffffff0d;
}

.panel button:not(.link):hover { background: #ffffff1c }

.panel button[aria-pressed="true"],
.panel button[aria-pressed="true"]:hover {
  color: #fff;
  background: #f0384e38;
  box-shadow: inset 0 0 0 1px #ff5c6a99;
}

.panel .segmented {
  gap: 0.4rem;
  padding: 0;
  background: none;
}

.panel .strip {
  display: flex;
  align-items: center;
  gap: 0.4rem;
}

.panel .strip .icon { flex: none }

/* What doesn't fit in a row goes below it, and a strip that's inside another goes all together. */
.panel section > .strip { flex-wrap: wrap }

.panel .strip > .strip { flex: 1 }

.panel .strip button:not(.icon) { padding-inline: 0.25rem }

dialog.confirm {
  border: 1px solid #ffffff1f;
  background: #0e0b18;
}

/* A notice would cover the panel in its usual corner. */
.toasts { --toasts-inset: auto auto 1rem 1rem }

/* In a smaller window, the title moves over the panel. */
@media (max-width: 78rem) {
  .room {
    --globe-width: min(97dvh * 224 / 262, 100vw - 21.5rem);

    grid-template: "globe title" auto "globe panel" minmax(0, 1fr) / 1fr 21.5rem;
    height: 100dvh;
  }

  .room > header { padding: 1rem 1.5rem 0.75rem 0 }

  .panel {
    align-self: start;
    max-height: calc(100% - 1rem);
  }
}

@media (max-height: 48rem) {
  .panel { gap: 0.85rem; padding-block: 1rem }
  .panel section { gap: 0.4rem }
}

@media (max-height: 44rem) {
  .panel { gap: 0.5rem; padding-block: 0.75rem }
  .panel section { gap: 0.3rem }
}

@media (max-width: 78rem) and (max-height: 44rem) {
  h1 em { display: inline; font-size: 1em }
  .room > header p { display: none }
}

/* In a tall or narrow one, everything is in one column, and the page scrolls. */
@media (max-width: 36rem), (orientation: portrait) {
  .room {
    --globe-width: min(100vw, 62dvh);

    grid-template: "title" auto "globe" auto "panel" auto / 100%;
    height: auto;
  }

  .room > header {
    max-width: none;
    padding: 1rem 1.25rem 0;
    text-align: center;
  }

  h1 em { display: inline; font-size: 1em }
  .room > header p { margin-top: 0.4rem }

  .panel {
    grid-template-columns: repeat(auto-fit, minmax(16rem, 1fr));
    align-items: start;
    gap: 1.25rem 2rem;
    width: 100%;
    max-height: none;
    margin: 0;
    border: none;
    border-radius: 0;
    background: linear-gradient(#080509, #05060f);
  }
}
