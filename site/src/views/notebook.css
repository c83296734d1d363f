.intro { margin: 0; color: var(--faint-ink); font-size: 0.92rem }

.tricks { margin: 0; padding-inline-start: 1.2rem; font-size: 0.88rem }
.tricks li { margin: 0 }

.notes { display: grid; gap: 0.4rem; padding-top: 0.6rem; border-top: 1px dashed #c8b68e }

header { display: flex; align-items: center; gap: 0.5rem }
h3 { flex: 1; margin: 0; font-size: 0.95rem }
.link { color: var(--red-ink) }
.length { font-weight: 700 }

.met {
  padding: 0.1rem 0.6rem;
  border-radius: 5px;
  background: var(--yellow);
  font-family: var(--letters);
}

.tiles { display: grid; grid-auto-columns: minmax(0, 1fr); grid-auto-flow: column; gap: 0.3rem }

.tile {
  display: flex;
  align-items: baseline;
  justify-content: center;
  gap: 0.2rem;
  padding: 0.4rem 0;
  border-radius: 6px;
  background: white;
  box-shadow: 0 0 0 1px #d8cdb0;
  color: var(--ink);
  font-family: var(--letters);
  opacity: 1;
}

.tile b { font-size: 1.1rem }
.tile small { color: inherit; font-size: 0.8rem }
.tile:hover { background: var(--yellow) }
.tile:disabled { background: var(--ink); box-shadow: none; color: white }
.tile.absent { background: var(--paper-shade); color: var(--faint-ink) }
.tile.absent b { font-weight: 400; text-decoration: line-through var(--red-ink) }

.orders { display: flex; flex-wrap: wrap; gap: 0.3rem; margin: 0; padding: 0; list-style: none }
.orders:empty { display: none }

.orders li {
  margin: 0;
  padding: 0.05rem 0.5rem;
  border-radius: 5px;
  background: var(--paper-shade);
  font-size: 0.9rem;
}

.orders .found { background: #cfe9c8 }

.verdict { display: flex; align-items: center; gap: 0.3rem; margin: 0; color: var(--red-ink); font-size: 0.88rem }
.verdict.fits { color: #23692b; font-weight: 700 }
