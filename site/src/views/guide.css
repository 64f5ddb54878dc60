.guide { display: grid; grid-template: auto auto 1fr / minmax(0, 1fr); gap: 1rem; max-width: 66rem; min-height: 100dvh; margin: auto; padding: 0.5rem 1rem 0 }

nav { display: flex; gap: 0.5rem; grid-column: 1 / -1 }
nav button { flex: 1; justify-content: center; border-bottom: 3px solid var(--border); border-radius: 0; color: var(--muted-foreground); text-align: center }
nav button[aria-current="true"] { border-color: var(--sun); background: none; color: var(--sun); font-weight: 600 }

.sketch { height: 10rem; border-radius: 1.25rem; background: var(--dawn); overflow: hidden }

.step { display: flex; flex-direction: column; gap: 0.9rem }
h1 { font-size: clamp(1.9rem, 4vw, 2.6rem); outline: none }
p { color: var(--muted-foreground) }
.practice { color: var(--sky) }
.outlook { color: var(--foreground) }
.caution { color: var(--doubt) }
label { display: flex; align-items: center; gap: 0.9rem; min-height: 4.2rem; padding: 0.7rem 0.9rem; border-radius: var(--radius); background: var(--card); font-weight: 400; cursor: pointer }
input { width: 1.9rem; height: 1.9rem; flex: none }

footer { display: flex; gap: 0.5rem; position: sticky; bottom: 0; margin-top: auto; padding-block: 0.6rem; background: var(--background) }
footer button { min-height: 4rem; padding-inline: 1.3rem; font-size: 1.15rem }
footer .primary { flex: 1; font-weight: 600 }

@media (width >= 52rem) {
  .guide { grid-template: auto minmax(38rem, auto) / 5fr 6fr; align-content: center; gap: 1.75rem 2.5rem }
  .sketch { height: auto }
  footer { padding-bottom: 0 }
}
