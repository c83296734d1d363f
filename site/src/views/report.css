.report { width: min(38rem, 100vw - 1.5rem); max-width: none }

form { max-width: none; margin-top: 1.2rem }
input { max-width: 9rem }

@media (width < 34rem) {
  .report { padding-inline: 0.75rem }
  .report :global(:is(th, td)) { padding-inline: 0.15rem; white-space: normal; font-size: 0.8rem }
  .report :global(th button) { gap: 0; padding-inline: 0; margin-inline: 0; font-size: 0.75rem }
  .report :global(.stars) { font-size: 0.85rem; letter-spacing: 0 }
}
