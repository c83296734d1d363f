.masthead { display: flex; flex-wrap: wrap; align-items: center; gap: 0.5rem; margin-bottom: 0.75rem }
h1 { flex: 1 0 auto; margin: 0 }

.alert { max-width: none; margin-block: 0 0.75rem }

.pictogram {
  display: grid;
  place-items: center;
  width: 2.2rem;
  height: 2.2rem;
  border-radius: 8px;
  background: var(--yellow);
  color: var(--ink);
}

.pictogram :global(svg) { width: 1.5rem; height: 1.5rem }

@media (width < 34rem) {
  h1 { flex-basis: 80%; font-size: 1.4rem }
  .masthead button { flex: 1 }
}
