/* The columns are kept close, so that a phone shows both angles without scrolling. */
div :global(:is(th, td)) { padding-inline: 0.5rem }
