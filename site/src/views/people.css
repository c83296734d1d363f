.shadow { fill: #00000026 }
.trousers { fill: #2b2f3c }
.uniform { fill: #465678 }

.line, .arms, .sleeve, .seams, .straps, .headband {
  fill: none;
  stroke-linecap: round;
  stroke-linejoin: round;
}

.line { stroke: #1d1a19; stroke-width: 2 }
.arms { stroke: #465678; stroke-width: 16 }
.sleeve { stroke-width: 13 }
.seams, .straps { stroke: #00000038; stroke-width: 2 }
.headband { stroke: #f1f1f4; stroke-width: 4 }

.cardboard { fill: #fffaf0; stroke: #c8b68e; stroke-width: 2 }
.placard { translate: 0 -88px; rotate: 1deg }
.raised .placard { translate: 0 -256px; rotate: -2deg }

.waving-arm { transform-origin: -21px -113px }
.met .waving-arm { rotate: 125deg }

.portrait { flex: none; width: 1.75rem; height: 1.75rem; border-radius: 50% }

@media (prefers-reduced-motion: no-preference) {
  .placard, .arms { transition: all 260ms ease-out }
  .met .waving-arm { animation: wave 380ms 8 alternate ease-in-out }
}

@keyframes wave { to { rotate: 95deg } }
