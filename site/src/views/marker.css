.marker path {
  fill: none;
  stroke: var(--ink);
  stroke-width: 2;
  stroke-linecap: round;
  stroke-linejoin: round;
}

@media (prefers-reduced-motion: no-preference) {
  .marker path { animation: write 220ms linear }
}

@keyframes write {
  from { stroke-dasharray: 0 1 }
  to { stroke-dasharray: 1 1 }
}
