.briefing, .drawings { display: grid; grid-template-columns: minmax(0, 1fr); align-items: start; gap: 0.75rem }
.paper { display: grid; grid-template-columns: minmax(0, 1fr); gap: 1.25rem; padding: clamp(0.75rem, 3vw, 2rem); border-radius: var(--radius); background: var(--background); color: #141a30 }

header { display: flex; flex-wrap: wrap; align-items: center; gap: 0.5rem }
hgroup { flex: 1 1 18rem }
h2 { font-size: clamp(1.5rem, 3vw, 2rem) }

.notice { padding: 0.5rem 0.75rem; border: 2px solid; border-radius: calc(var(--radius) / 2); font-size: 1.15rem; font-weight: 700 }
.notice + .notice { margin-top: -0.75rem }

.findings { display: grid; grid-template-columns: 1fr 1fr; gap: 1rem; margin: 0 }
.findings > div { display: block; padding-top: 0.5rem; border-top: 2px solid }
dt, dd { margin: 0; font-size: 0.9rem; color: var(--muted-foreground) }
dt { font-weight: 600 }
.figure { font-size: clamp(1.2rem, 3vw, 1.8rem); font-weight: 700; color: inherit }
.note { display: block; font-size: 0.85rem; font-style: italic; color: #8a4b00 }
.peak { display: block; font-size: 0.85rem; font-weight: 700; color: inherit }
.rough { color: var(--muted-foreground) }

.paper :global(:is(th, td)) { padding-inline: 0.25rem }
.paper :global(.wrap) { min-width: 0 }
.paper :global(:is(table, tr, th, td)) { background: var(--background) }
.heights { white-space: nowrap }
.heading { display: inline-flex; align-items: center; gap: 0.4rem }
.token { display: inline-flex; padding: 0.1rem; border-radius: 50%; background: var(--night); print-color-adjust: exact }
.basis { font-size: 0.9rem; color: var(--muted-foreground) }

@media screen {
  .paper { --background: #fbf6ec; --card: var(--background); --muted: #efe6d3; --accent: var(--muted); --secondary: var(--muted) }
}

@media screen and (width >= 60rem) {
  .briefing { grid-template-columns: minmax(0, 1fr) minmax(22rem, 0.55fr) }
}

@media print {
  .briefing :global(button) { display: none }
  .paper { padding: 0; background: none }
  .drawings { grid-template-columns: 1fr 1fr }
}
