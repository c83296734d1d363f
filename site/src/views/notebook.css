.intro { margin: 0; color: var(--faint-ink); font-size: 0.92rem }

.tips { margin: 0; padding: 0; border: 0 }
.tips summary { margin: 0; padding-block: 0.15rem; font-size: 0.92rem }

.tricks { margin: 0; padding-inline-start: 1.2rem; font-size: 0.88rem }
.tricks li { margin: 0 }

/* Each traveler's card is edged in the color of their coat. */
.notes {
  display: grid;
  grid-template-columns: minmax(0, 1fr);
  gap: 0.45rem;
  padding: 0.5rem clamp(0.35rem, 1.5vw, 0.7rem) 0.6rem;
  border: solid;
  border-width: 1px 1px 1px 5px;
  border-radius: 8px;
}

header { display: flex; align-items: center; gap: 0.5rem }
h3 { flex: 1; margin: 0; font-size: 0.95rem }
.link { color: var(--red-ink) }
.length { font-weight: 700 }

.met {
  padding: 0.1rem 0.6rem;
  border-radius: 5px;
  background: var(--yellow);
  font-family: var(--letters);
}

.tiles { display: grid; grid-auto-columns: minmax(0, 1fr); grid-auto-flow: column; gap: 0.25rem }

.tile {
  display: grid;
  justify-content: center;
  justify-items: center;
  gap: 0;
  min-width: 0;
  padding: 0.25rem 0;
  border-radius: 6px;
  background: white;
  box-shadow: 0 0 0 1px #d8cdb0;
  color: var(--ink);
  font-family: var(--letters);
  line-height: 1.15;
  opacity: 1;
}

.tile b { font-size: 1.1rem }
.tile small { color: inherit; font-size: 0.8rem; white-space: nowrap }
.tile:hover { background: var(--yellow) }
.tile:disabled { background: var(--ink); box-shadow: none; color: white }
.tile.absent { background: var(--paper-shade); color: var(--faint-ink) }
.tile.absent b { font-weight: 400; text-decoration: line-through var(--red-ink) }

.places { display: flex; gap: 0.25rem; margin: 0; padding: 0; list-style: none }

.places li {
  position: relative;
  display: grid;
  flex: 0 1 3.5rem;
  place-items: center;
  min-width: 0;
  min-height: 2.4rem;
  margin: 0;
  padding: 0.15rem;
  border: 1px dashed var(--faint-ink);
  font: 0.85rem/1.15 var(--letters);
  text-align: center;
  overflow-wrap: anywhere;
}

.places b { max-width: 4.5ch; font-weight: 400 }
.places .settled { border: 2px solid var(--ink); background: var(--yellow); font-size: 1.3rem }
.places .settled b { font-weight: 700 }

.orders { display: flex; flex-wrap: wrap; gap: 0.3rem; margin: 0; padding: 0; list-style: none }
.orders:empty { display: none }

.orders li {
  margin: 0;
  padding: 0.05rem 0.5rem;
  border-radius: 5px;
  background: var(--paper-shade);
  font-size: 0.9rem;
}

.orders .found { background: #cfe9c8 }

.spellings { display: flex; flex-wrap: wrap; align-items: center; gap: 0.35rem }
.total { margin: 0 0.25rem 0 0; font-size: 0.92rem; font-weight: 700 }

.spelling {
  width: auto;
  padding: 0.35rem 0.5rem;
  border-radius: 5px;
  background: white;
  box-shadow: 0 0 0 1px #d8cdb0;
  color: var(--ink);
  font: 600 0.95rem var(--letters);
}

.spelling:hover { background: var(--yellow) }

.verdict { display: flex; align-items: center; gap: 0.3rem; margin: 0; color: var(--red-ink); font-size: 0.88rem }
.verdict.fits { color: #23692b; font-weight: 700 }
