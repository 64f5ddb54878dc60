.countdown { display: flex; align-items: center; gap: 0.8rem; --ring-color: var(--sky) }
.imminent { --ring-color: var(--sun) }

svg { width: 4rem; flex: none }
.sky { fill: url(#eyepiece-sky) }
.balloon { fill: var(--balloon); transition: r 2s }
.crosshair { stroke: var(--night); stroke-width: 1 }
.rim, .ring { fill: none; stroke: var(--border); stroke-width: 7 }
.ring { stroke: var(--ring-color); stroke-dasharray: 1; rotate: -90deg; transition: stroke-dashoffset 0.3s }

.coming { display: grid; flex: 1; line-height: 1.3 }
.coming strong { font-size: 1.05rem }
.coming span { color: var(--muted-foreground) }
.seconds { font-size: 3.4rem; font-weight: 700; line-height: 1; color: var(--ring-color) }

@media (height < 46.25rem) {
  .countdown { height: 2.75rem }
  svg { width: 2.75rem }
  .coming span { font-size: 0.85rem }
  .seconds { font-size: 2.75rem }
}

@media (prefers-reduced-motion: no-preference) {
  .balloon { animation: wander 7s ease-in-out infinite }
}

@keyframes wander {
  30% { translate: 4px -3px }
  70% { translate: -3px 2px }
}
