.gate { display: grid; gap: 0.9rem 1.5rem; grid-template-columns: minmax(0, 1fr) }
.floor { display: grid; gap: 0.75rem }

.clipboard {
  position: relative;
  display: grid;
  align-content: start;
  gap: 0.5rem;
  padding: 1.25rem clamp(0.6rem, 2.5vw, 1.25rem) 1rem;
  border-radius: 14px;
  background: var(--paper);
  color: var(--ink);
}

/* This is the clipboard's clip. */
.clipboard::before {
  content: "";
  position: absolute;
  inset: -0.4rem calc(50% - 3rem) auto;
  height: 1.05rem;
  border-radius: 6px;
  background: linear-gradient(#d5dae3, #8d96a8);
}

.clipboard :global(h2) { margin: 0; font-size: 1.2rem }

@media (width >= 58rem) {
  .gate { grid-template: auto 1fr / minmax(0, 7fr) minmax(0, 5fr); align-items: start; row-gap: 0 }
  .history { margin-top: 0.9rem }
  .clipboard { grid-area: 1 / 2 / span 2; align-self: stretch }
  .over { grid-template-rows: auto }
  .over .clipboard { grid-row: 1; align-content: center }
}

.briefing {
  display: flex;
  align-items: baseline;
  justify-content: space-between;
  gap: 1.5rem;
  margin-block: 0.8rem 0.9rem;
}

.briefing p { margin: 0; max-width: none; font-size: 1rem }
.tally { flex: none; color: var(--muted-foreground) }
.tally b { color: var(--yellow) }

@media (width < 34rem) {
  .briefing { flex-direction: column; gap: 0.2rem }
}
