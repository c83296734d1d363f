.guide { min-height: 2lh; margin: 0; color: var(--faint-ink); font-size: 0.92rem }

.sheet {
  --step: 1.85rem;
  --gutter: 0rem;
  --cell: calc((100% - var(--gutter)) / 5);
  position: relative;
  isolation: isolate;
  container-type: inline-size;
  height: calc(var(--lines) * var(--step));
}

.sheet > * { position: absolute; top: calc(var(--line) * var(--step)) }

h3 {
  display: flex;
  align-items: center;
  gap: 0.35rem;
  height: var(--step);
  margin: 0;
  font-size: 0.85rem;
  line-height: 1.05;
}

h3 :global(.portrait) { width: 1.45rem; height: 1.45rem }

.sorted .possible { --gutter: 1.75rem; --cell: calc((100% - var(--gutter)) / 5) }

.group {
  width: 100%;
  height: calc(var(--span) * var(--step) - 2px);
  border-radius: 6px;
  background: linear-gradient(to right, var(--ink) 1.6rem, var(--paper-shade) 0);
  color: white;
  font-weight: 700;
  line-height: calc(var(--step) - 2px);
  text-indent: 0.5rem;
}

/* A name slides in front of the headings and bands that come after it. */
.name {
  z-index: 1;
  left: calc(var(--gutter) + var(--column) * var(--cell));
  width: calc(var(--cell) - 3px);
  height: calc(var(--step) - 6px);
  min-height: 0;
  margin-top: 2px;
  padding: 0;
  border-radius: 5px;
  justify-content: center;
  color: var(--ink);
  font: 600 min(3.5cqw, 0.95rem) var(--letters);
  text-align: center;
  opacity: 1;
}

.possible { background: white; box-shadow: 0 0 0 1px #d8cdb0 }
.possible:hover, .met { background: var(--yellow) }
.crossed_off { color: #8a8472; font-weight: 400; text-decoration: line-through var(--red-ink) }

@media (prefers-reduced-motion: no-preference) {
  .sheet, .name { transition: 380ms ease-in-out; transition-property: top, left, width, height }
}
