.profile, .nothing { margin: 0; border-bottom: 3px solid var(--sun); background: linear-gradient(transparent 45%, rgb(190 90 130 / 0.14) 80%, rgb(255 170 90 / 0.24)) }
.nothing { display: grid; place-content: center; padding: 3rem 2rem; color: var(--muted-foreground); text-align: center }

/* A layer is drawn thicker than its share only if its labels need the room. */
.profile { display: grid; grid-auto-rows: minmax(min-content, 3.25rem); align-content: safe end; padding: 0; list-style: none; overflow-y: auto }
li { display: grid; grid-template-columns: 3.7rem 1.6rem 9.5rem 1fr; align-items: center; gap: 0.5rem; margin: 0; padding-inline: 0.7rem; border-top: 1px solid rgb(180 188 216 / 0.22) }
.averaged { background: repeating-linear-gradient(135deg, rgb(180 188 216 / 0.1) 0 2px, transparent 2px 9px) }

/* A height belongs to the line above it, which is the top of its layer. */
.height { align-self: start; font-size: 0.8rem; color: var(--muted-foreground); white-space: nowrap }
.arrow { width: 1.6rem; flex: none; fill: currentColor }
.wind { display: block; line-height: 1.05; color: var(--foreground) }
small { display: block; font-size: 0.8rem; line-height: 1.2; font-weight: 600; color: var(--gap-color) }
.rough { font-weight: 400; font-style: italic; opacity: 0.8 }
.bar { height: 0.6rem; border-radius: 0.3rem; background: currentColor }
.averaged .bar { border: 1.5px dashed; background: none }
