.report { width: min(38rem, 100vw - 1.5rem); max-width: none }

form { max-width: none; margin-top: 1.2rem }
input { max-width: 9rem }

@media (width < 34rem) {
  .report :global(:is(th, td)) { padding-inline: 0.25rem; white-space: normal; font-size: 0.8rem }
}
