.result { display: grid; justify-items: center; gap: 0.8rem; padding-block: 1rem; text-align: center }
.result #result { font-size: 1.7rem; outline: none; text-wrap: balance }
.result p { margin: 0; color: var(--faint-ink) }
.result button { height: 3rem; padding-inline: 1.3rem; font-size: 1.05rem }

.result ul {
  display: grid;
  grid-template-columns: repeat(3, 1fr);
  width: 100%;
  margin: 0.3rem 0 0.9rem;
  padding: 0;
  list-style: none;
}

.result li { margin: 0; color: var(--faint-ink); text-decoration: line-through }
.result li span { display: inline-block; width: 100%; color: #ddd3b8; font-size: 4rem; line-height: 1.1 }
.result .won { color: var(--ink); font-weight: 700; text-decoration: none }
.result .won span { color: #f2ae00 }

@media (prefers-reduced-motion: no-preference) {
  .won span { animation: award 400ms 300ms backwards cubic-bezier(0.3, 1.8, 0.6, 1) }
  .won:nth-child(2) span { animation-delay: 500ms }
  .won:nth-child(3) span { animation-delay: 700ms }
}

@keyframes award { from { scale: 0 } }

.line-ups header {
  display: flex;
  flex-wrap: wrap;
  align-items: end;
  justify-content: space-between;
  gap: 0.5rem 2rem;
  margin-block: 1.5rem 0.8rem;
}

.line-ups h2 { outline: none; scroll-margin-top: 1rem }
.line-ups > :global(nav) { justify-content: center; margin-top: 1rem }

ol, ol > li { display: grid; gap: 0.6rem; margin: 0 }
ol { grid-template-columns: repeat(auto-fill, minmax(min(17rem, 100%), 1fr)); padding: 0 }
ol > li { align-content: start; padding: 0.8rem 1rem; border-radius: 12px; background: var(--panel) }

h3 { margin: 0; font-size: 1rem }
h3 small, figcaption small { display: block; color: var(--muted-foreground); font-weight: 400 }

figure { display: grid; align-content: start; gap: 0.4rem; min-width: 0; margin: 0 }
figcaption { display: flex; align-items: center; gap: 0.5rem; margin: 0; color: var(--foreground) }
figcaption p { margin: 0; font-size: 0.85rem; line-height: 1.3 }
.unanswered { opacity: 0.55 }

@media (width >= 58rem) {
  .party { grid-template-columns: 1fr }
  .party > li { grid-template-columns: 8.5rem repeat(3, 1fr); column-gap: 1.2rem }
}
