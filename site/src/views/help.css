.help { width: min(36rem, 100vw - 1.5rem); max-width: none }
.help p { margin-block: 0.6rem; color: var(--foreground) }

figure {
  display: grid;
  grid-template-columns: min(11rem, 48%) 1fr;
  align-items: center;
  gap: 1rem;
  margin: 0 0 0.6rem;
}

figure :global(svg) { width: auto; height: 3.9rem }
figcaption { margin: 0; font-size: 0.9rem }
figcaption b { display: block; color: var(--yellow) }
