.prompt { display: grid; align-content: center; gap: 0.15rem; padding: 0.6rem 0.9rem; border-radius: var(--radius); background: var(--card); line-height: 1.3 }
strong { font: 600 1.35rem/1.2 var(--font-heading) }
span { color: var(--muted-foreground) }
.advice { color: var(--sun) }
.latest { margin-top: 0.3rem; padding-top: 0.4rem; border-top: 1px solid var(--border) }
.angles { font: 700 1.7rem/1.2 var(--font-sans); color: var(--sky) }
button { margin-block: 0.2rem; background: var(--muted) }
