.map { width: 100%; height: 100%; background: radial-gradient(closest-corner, light-dark(#fff, #1b2850), light-dark(#fff, #101933)) }
.rings { fill: none; stroke: var(--border); stroke-width: 0.7 }
.leg { stroke: currentColor; stroke-width: 2.5; stroke-linecap: round }
.averaged { stroke-width: 2; stroke-dasharray: 1 5 }
.leader { stroke: var(--muted-foreground); stroke-width: 0.8 }
.fix { fill: currentColor }
.launch { fill: var(--foreground) }
.balloon { fill: var(--balloon); stroke: var(--foreground); stroke-width: 1.5 }
.north { fill: var(--muted-foreground) }
text { fill: var(--muted-foreground); font-size: 13px; dominant-baseline: central }
.haloed { stroke: var(--card); stroke-width: 4; stroke-linejoin: round; paint-order: stroke }
.gap-key, .doubt-key, .rough-key { margin: 0; padding: 0.5rem 0.9rem; font-size: 0.85rem; color: var(--gap-color) }
.doubt-key { color: var(--doubt) }
p + :is(.doubt-key, .rough-key) { padding-top: 0 }
span { white-space: nowrap }

/* Beside the keypad the map is drawn large, and its text would grow with it. */
@media (width >= 68rem) {
  :global(.tracking) text { font-size: 10.5px }
}
