.desk { display: flex; flex-direction: column; gap: 0.6rem; min-width: 0; max-width: none }

.lettering { display: flex; gap: 0.6rem }

.lettering input {
  flex: 1;
  min-width: 0;
  height: 3.25rem;
  padding-inline: 0.9rem;
  background: var(--paper);
  color: var(--ink);
  caret-color: var(--ink);
  font: 700 clamp(1.15rem, 4.5vw, 1.6rem) var(--letters);
  letter-spacing: 0.14em;
  text-transform: uppercase;
}

.lettering input::placeholder {
  color: var(--faint-ink);
  font: 400 1.1rem var(--font-sans);
  letter-spacing: normal;
  text-transform: none;
  translate: 0 -0.15rem;
}

.lettering button { height: 3.25rem; padding-inline: 1.2rem; font-size: 1.05rem }

.keys { display: flex; flex-wrap: wrap; gap: 0.35rem }
.keys button { height: 2.5rem; touch-action: manipulation }
.keys .key { width: min(2.4rem, 12.5% - 0.35rem); min-width: 0; padding: 0; font: 700 1.05rem var(--letters) }
.keys .end { margin-inline-start: auto }
.keys .end > :global(button) { height: 2.5rem }

/* See Strut in desk.stet. Nothing around it is positioned, so 100% is the window's height. */
.strut { position: absolute; width: 1px; height: 100%; visibility: hidden }

/* It stays in sight for as long as the keys do, even if the field has been scrolled away. */
.outlook {
  position: sticky;
  top: 0;
  z-index: 1;
  display: grid;
  align-items: end;
  margin-block: -0.45rem -0.35rem;
  font-size: 0.9rem;
  line-height: 1.25;
  pointer-events: none;
}

.outlook > p, .outlook::before { grid-area: 1 / 1; max-width: none; margin: 0 }
.outlook > p { background: var(--hall) }

/* This keeps room for the longest line at any width, so that typing never moves the keys. */
.outlook::before {
  content: "At worst, it leaves 8,888\a0spellings for one traveler.\a0\a0\a0";
  visibility: hidden;
}

.forecast b { color: var(--yellow); white-space: nowrap }
.complaint { color: #ffab9e }
