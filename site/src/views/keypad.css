fieldset { display: grid; grid-template-rows: auto 1fr; gap: 0.5rem; min-width: 0; margin: 0; padding: 0; border: 0 }
.fields { display: grid; grid-template-columns: 1fr 1fr; gap: 0.5rem }

.readout { display: grid; justify-content: stretch; gap: 0; padding: 0.35rem 0.8rem; border: 2px solid var(--border); border-radius: var(--radius); background: #070c1c; text-align: start }
.readout[aria-pressed="true"] { border-color: var(--sun) }
.readout small { color: var(--muted-foreground) }
.readout b { font-size: 2.1rem; line-height: 1.1 }
.faint { color: var(--muted-foreground); font-weight: 400 }

.keys { display: grid; grid-template: repeat(4, minmax(4rem, 1fr)) / repeat(4, minmax(0, 1fr)); gap: 0.5rem }
.keys button { height: auto; padding: 0; border: 0; font-size: 2rem; font-weight: 600; box-shadow: inset 0 -3px rgb(0 0 0 / 0.3); user-select: none }
.keys button:not(.enter) { background: #2a3866 }
.keys button:active { filter: brightness(1.4) }
.zero { grid-column: span 2 }
.erase { grid-area: 1 / 4 }
.keys button.missed { grid-area: 2 / 4; border: 2px dashed var(--gap-color); background: none; box-shadow: none; font-size: 1.05rem }
.keys button.enter { grid-area: 3 / 4 / span 2; font-size: 1.35rem }

/* On a short screen the keys share what's left below the parts above them. */
@media (height < 46.25rem) {
  fieldset, .fields, .keys { gap: 0.25rem }
  .keys { --above: 24.75rem; grid-template-rows: repeat(4, minmax(clamp(3rem, (100svh - var(--above)) / 4, 4rem), 1fr)) }
  .readout { padding-block: 0.1rem }
  .readout small { line-height: 1.15 }
  .readout b { font-size: 1.6rem }
}

@media (height < 37.5rem) {
  .keys { --above: 22rem }
}
