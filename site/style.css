@import "stet/look";

/* The yellow and the near black of airport signs. */
@palette { color: #ffc933; gray: cool }

:root {
  --hall: #10151f;
  --panel: #1a2130;
  --rule: #2e384d;
  --yellow: #ffc933;
  --paper: #fbf6e9;
  --paper-shade: #ede4cc;
  --ink: #22252e;
  --faint-ink: #6a6554;
  --red-ink: #b3362b;
  --letters: ui-monospace, "SF Mono", Menlo, Consolas, "DejaVu Sans Mono", monospace;
  --radius: 10px;
}

html, body { background: var(--hall) }

/* When typing scrolls the sign's field back into sight, this leaves room for the line above it. */
html:has(#sign:focus) { scroll-padding-top: 4rem }

.page {
  max-width: 76rem;
  margin-inline: auto;
  padding: 1rem clamp(0.75rem, 2.5vw, 1.5rem) 3rem;
  background: none;
  --background: var(--hall);
  --card: var(--panel);
  --popover: var(--panel);
  --secondary: #283145;
  --border: var(--rule);
  --row-background: transparent;
}

button.primary { background: var(--yellow); color: var(--ink); font-weight: 700 }

/* A dialog's title takes the focus, so that a long one opens at its top. */
dialog h2 { outline: none }

.lettered { font-family: var(--letters); letter-spacing: 0.12em }
