.choices { display: grid; grid-template-columns: repeat(2, minmax(0, 1fr)); align-items: end; gap: 0.4rem; margin-bottom: 0.75rem }
.choices > :global(.control) { grid-column: 1 / -1 }
.level { display: grid; justify-content: stretch; gap: 0; height: auto; min-height: 3.6rem; padding: 0.2rem 0.8rem; border: 0; background: var(--muted); text-align: start }
.level small { color: var(--muted-foreground) }
.level b { overflow: hidden; font-size: 1.2rem; line-height: 1.2; text-overflow: ellipsis }

form { display: grid; grid-template-columns: minmax(0, 1fr); gap: 0.4rem }
header { display: flex; align-items: center; justify-content: space-between; gap: 0.5rem; margin: 0 }
input { height: 3rem; font-size: 1.8rem; font-weight: 700; line-height: 1.2 }

/* It keeps room for a reason, so that a refusal moves no key. */
.refusal { min-height: 2lh; line-height: 1.25; color: var(--doubt) }

.digits { display: grid; grid-template: repeat(4, clamp(3rem, (100svh - 21.5rem) / 4, 4rem)) / repeat(4, minmax(0, 1fr)); gap: 0.4rem }
.digits button { height: auto; padding: 0; border: 0; font-size: 1.8rem; font-weight: 600; user-select: none }
.digits button:not(.set) { background: #2a3866 }
.digits button:active { filter: brightness(1.4) }
.zero { grid-column: span 3 }
.erase { grid-area: 1 / 4 }
.digits button.none { grid-area: 2 / 4; font-size: 1.05rem }
.digits button.set { grid-area: 3 / 4 / span 2; font-size: 1.35rem }

@media (width >= 60rem) {
  .choices { grid-template-columns: minmax(0, 2.5fr) repeat(2, minmax(0, 1fr)); gap: 0.75rem }
  .choices > :global(.control) { grid-column: auto }
}

@media print {
  .choices { display: none }
}
