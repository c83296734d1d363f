.scene { margin: 0; overflow: hidden; border-radius: 14px; background: var(--panel) }
.scene svg { display: block; width: 100% }

figcaption { margin: 0; padding: 0.55rem 0.9rem; color: var(--foreground); font-size: 0.95rem }

.bubble { transform-origin: -8px -190px; text-anchor: middle }
.bubble path { fill: white; filter: drop-shadow(0 2px 2px #00000033) }
.bubble text { fill: var(--ink) }
.headline { font-size: 42px; font-weight: 800 }
.aside { font: italic 15px Georgia, "Liberation Serif", serif }

.name path { fill: var(--yellow) }
.name .headline { font: 700 25px var(--letters); translate: 0 -5px }

@media (prefers-reduced-motion: no-preference) {
  .bubble { animation: speak 240ms backwards cubic-bezier(0.3, 1.5, 0.6, 1) }
}

@keyframes speak { from { scale: 0 } }
