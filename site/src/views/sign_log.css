.sign-log :global(:is(th, td)) { padding: 0.3rem 0.45rem; vertical-align: middle }
.sign-log :global(:is(th, td):first-child) { width: 3.5rem }

th :global(.portrait) { display: inline-block; vertical-align: middle }
.who { margin-inline-start: 0.4rem }

/* On a phone the portrait stands alone, and only screen readers get the words. */
@media (width < 34rem) {
  .who { position: absolute; width: 1px; overflow: hidden; clip-path: inset(50%) }
  .sign-log :global(:is(th, td)) { padding-inline: 0.25rem }
}

.answer {
  display: inline-block;
  min-width: 1.9rem;
  padding: 0 0.45rem;
  border-radius: 1rem;
  color: white;
  font-weight: 700;
  text-align: center;
}
