.tracking { display: grid; grid-template-columns: minmax(0, 1fr); gap: 0.75rem }
.console { display: grid; grid-template: auto auto auto 1fr / minmax(0, 1fr); gap: 0.5rem }

/* The message has a fixed height, so that the keys never move under a finger. */
.message { display: grid; height: 8.5rem; overflow-y: auto }
