.offers { margin-block: 0.75rem; --background: var(--panel) }

.bar { display: flex; align-items: center; justify-content: end; gap: 0.5rem }

.bar::after {
  content: "";
  width: 7rem;
  height: 0.7rem;
  background: linear-gradient(to right, currentColor calc(var(--share) * 100%), var(--rule) 0);
  border-radius: 3px;
}

.bar.best { color: var(--yellow); font-weight: 700 }
.bar:not(.best) { color: #a9b2c6 }

/* The focus starts here. If this were out of sight, the advice would be scrolled away to show it. */
footer {
  position: sticky;
  bottom: 0;
  display: flex;
  justify-content: end;
  gap: 0.5rem;
  background: var(--panel);
  box-shadow: 0 0.5rem 0 1rem var(--panel);
}

@media (width < 34rem) {
  .bar::after { width: 4.5rem }
}
