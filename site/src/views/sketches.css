svg { width: 100%; height: 100% }
text { fill: var(--foreground); font-size: 11px; text-anchor: middle }
.large { font-size: 18px; font-weight: 700 }

.plate { fill: #151f3d; stroke: #d9a85c; stroke-width: 2.5 }
.screw { fill: #d9a85c; stroke: #d9a85c; stroke-width: 4; stroke-dasharray: 3 2 }
.vial { fill: #b9d96b }
.bubble { fill: #f8ffe2; stroke: #6f8f2c; transition: translate 0.9s }
.etched { fill: none; stroke: #2c3d14; stroke-width: 1 }
.tick { stroke: var(--foreground); stroke-width: 1 }
.red { fill: var(--balloon) }
.pale { fill: var(--foreground) }
.growing { transition: scale 0.4s }
.shine { fill: none; stroke: rgb(255 255 255 / 0.55); stroke-width: 1.2; stroke-linecap: round }
.trail { fill: none; stroke: var(--foreground); stroke-width: 2; stroke-dasharray: 0.1 8; stroke-linecap: round }
.ground { fill: var(--night) }
.silhouette { fill: none; stroke: var(--night); stroke-width: 3.5; stroke-linecap: round }

.launch-field { overflow: visible }
.star { fill: #fff; opacity: 0.45 }
.sun { fill: #ffe3a3 }
.far-hills { fill: #5a4272 }
.sight-line { stroke: var(--foreground); opacity: 0.25 }
.moment { font-size: 16px }
.limbs { stroke-width: 5.5; stroke-linejoin: round }
.envelope { fill: #7c2f52 }
.gore { fill: #f7b267 }

/* On a wide screen the scene stands to the right of the title. */
@media (width >= 60rem) {
  .launch-field { translate: min(21vw, 19rem) }
}

@media (prefers-reduced-motion: no-preference) {
  .bobbing { animation: bob 3s ease-in-out infinite alternate }
}

@keyframes bob {
  from { rotate: -5deg }
  to { rotate: 9deg; translate: 1px -2px }
}
