/* A reversed row scrolls from its end, which keeps the newest sighting in view. */
.schedule { display: flex; flex-direction: row-reverse; overflow-x: auto; scrollbar-width: thin }
ol { display: flex; gap: 0.35rem; margin: 0 auto 0 0; padding: 0; list-style: none }

button { display: grid; place-content: center; gap: 0; width: 4.1rem; min-height: 3.2rem; border: 2px solid transparent; border-radius: var(--radius); line-height: 1.15; text-align: center }
small { font-size: 0.78rem; color: inherit; opacity: 0.85 }

.is-seen { background: var(--muted) }
.is-doubted { background: var(--doubt); color: var(--night) }
.is-missed { border: 2px dashed var(--gap-color); color: var(--gap-color) }
.is-waiting { background: rgb(255 184 92 / 0.16); color: var(--sun) }
.is-coming { border-color: var(--border); color: var(--muted-foreground) }
button[aria-pressed="true"]:not(.is-coming) { border-color: var(--sun) }
