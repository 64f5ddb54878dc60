.run { display: grid; grid-template-columns: minmax(0, 1fr); gap: 0.75rem; max-width: 96rem; margin: auto; padding: 0.75rem }
header { display: flex; align-items: center; gap: 0.4rem }
h1 { flex: 1; padding-inline-start: 0.25rem; outline: none; font-size: 1.5rem; white-space: nowrap }
select { width: auto }
.tool { min-width: 3rem; padding-inline: 0.7rem }
.silent { border-color: var(--doubt); color: var(--doubt) }
.tabs, .panel { margin: 0; padding: 0 }
.reminder { margin-bottom: 0.75rem; color: var(--doubt) }
.print-only { display: none; font-weight: 700 }

@media (width < 30rem) {
  header { gap: 0.3rem }
  h1 { font-size: 1.1rem; line-height: 1; white-space: normal }
  select, .tool { font-size: 0.9rem }
}

@media (height < 46.25rem) {
  .run { gap: 0.25rem; padding-top: 0.25rem }
}

/* A finished run has nothing to count down, and its tabs need that room. */
@media (height < 37.5rem) {
  .panel :global(.countdown) { display: none }
}

@media print {
  header, .tabs, .reminder { display: none }

  /* The briefing has the warning as its title. */
  .run:not(:has(:global(.briefing))) .print-only { display: block }
}
