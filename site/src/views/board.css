.board {
  display: grid;
  grid-template-columns: repeat(3, minmax(0, 1fr));
  gap: 0.3rem;
  width: auto;
  margin: 0;
  padding: 0.35rem;
  border: 0;
  border-radius: 12px;
  background: #05070b;
  box-shadow: none;
}

/* The line across each tab is the hinge of a split-flap display. */
.board :global([role=tab]) {
  display: flex;
  flex-wrap: wrap;
  justify-content: start;
  gap: 0.1rem 0.5rem;
  height: auto;
  margin: 0;
  padding: 0.45rem 0.6rem;
  border: 0;
  border-radius: 8px;
  background: linear-gradient(#222a3a 49%, #0d1119 0 51%, #1a2130 0);
  box-shadow: none;
  color: #e8ecf4;
  font: 600 0.9rem var(--letters);
  text-align: start;
  text-transform: uppercase;
}

.board :global([role=tab]:hover) { filter: brightness(1.25) }

.board :global([role=tab][aria-selected=true]) {
  background: linear-gradient(#ffd455 49%, #d9a514 0 51%, var(--yellow) 0);
  color: var(--ink);
  filter: none;
  --yellow-star: var(--ink);
}

/* The focus is always on the selected tab, where the look's yellow ring wouldn't show. */
.board :global([role=tab]:focus-visible) { outline: 2px solid var(--ink); outline-offset: -4px }

.time { font-weight: 400 }

.state {
  display: flex;
  flex-basis: 100%;
  align-items: center;
  gap: 0.4rem;
  height: 1.2rem;
  font-size: 0.75rem;
  font-weight: 400;
}

.state :global(svg) { width: 0.8rem; height: 0.8rem }

.stars { font: 1rem/1 var(--font-sans); letter-spacing: 0.1em }
.stars span { opacity: 0.25 }
.stars .won { color: var(--yellow-star, var(--yellow)); opacity: 1 }

@media (width < 34rem) {
  .time { display: none }
  .board :global([role=tab]) { padding-inline: 0.35rem }
  .state { gap: 0.2rem; font-size: 0.7rem }
}

@media (width >= 66rem) {
  .board { grid-template-columns: repeat(6, minmax(0, 1fr)) }
}
