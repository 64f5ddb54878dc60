.question { display: grid; grid-template: auto 1fr auto / 1fr 1fr; gap: 0.15rem 0.5rem; padding: 0.5rem 0.7rem; border: 1px solid var(--doubt); border-radius: var(--radius); background: color-mix(in srgb, var(--doubt) 8%, var(--card)) }
strong, p { grid-column: span 2 }
strong { font: 600 1.2rem/1.2 var(--font-heading); color: var(--doubt) }
p { font-size: 0.9rem; line-height: 1.2 }
button { border: 1px solid var(--muted-foreground); background: var(--night) }

/* It's dimmed while its guard is up. */
button[aria-busy="true"] { opacity: 0.6 }
