.control { display: grid; gap: 0.35rem }
p { display: flex; align-items: baseline; justify-content: space-between; gap: 1rem; color: var(--muted-foreground) }
output { font-size: 1.6rem; font-weight: 700; line-height: 1.2; color: var(--foreground); white-space: nowrap }
.buttons { display: flex; gap: 0.4rem }
button { flex: 1; min-width: 0; min-height: 3.6rem; padding: 0 0.25rem; border: 2px solid transparent; background: var(--muted); font-size: 1.05rem; white-space: normal }
button[aria-pressed="true"] { border-color: var(--sun); color: var(--sun) }
button:active { filter: brightness(1.4) }
