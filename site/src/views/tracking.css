.tracking { display: grid; grid-template-columns: minmax(0, 1fr); gap: 0.75rem }
.console { display: grid; grid-template: auto auto auto 1fr / minmax(0, 1fr); gap: 0.5rem }

/* The message has a fixed height, so that the keys never move under a finger. */
.message { display: grid; height: 10.25rem; overflow-y: auto }

@media (height < 46.25rem) {
  .console { gap: 0.25rem }
}

/* On the shortest screens the keys come before the schedule, which may need scrolling. */
@media (height < 37.5rem) {
  .console { grid-template-rows: none; align-content: start }
  .console > :global(.schedule) { order: 1 }
}

@media (width >= 44rem) {
  .tracking { grid-template-columns: 23rem minmax(0, 1fr) }
  .console { grid-row: span 2; align-self: start }
}

@media (width >= 68rem) {
  .tracking { grid-template: minmax(0, 1fr) / 24rem minmax(0, 1fr) 22rem; height: clamp(40rem, 100dvh - 5.25rem, 56rem) }
  .console { grid-row: auto; align-self: stretch }
}
