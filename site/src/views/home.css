.hero { position: relative; min-height: max(38rem, 80dvh); background: var(--dawn); overflow: hidden }
.field { position: absolute; inset: auto 0 -1px; height: 19rem }
.words, .below { position: relative; max-width: 74rem; margin: auto; padding: 1.5rem }
.words { display: grid; gap: 1.2rem; padding-top: clamp(2rem, 9vh, 7rem); padding-bottom: 18rem }

h1 { font-size: clamp(2.8rem, 6vw, 4.8rem); line-height: 1 }
.words p { max-width: 31rem; font-size: 1.15rem }
.unreadable { color: var(--doubt) }
.starts { display: flex; flex-wrap: wrap; gap: 0.6rem; max-width: 29rem }
.starts button { flex: 1 1 12rem; min-height: 3.8rem; font-size: 1.15rem; font-weight: 600 }

h2 { font-size: 1.4rem }
.how { display: grid; grid-template-columns: repeat(auto-fit, minmax(15rem, 1fr)); gap: 1.25rem 3rem }
.how p, small { color: var(--muted-foreground) }

.runs { display: grid; grid-template-columns: repeat(auto-fill, minmax(min(21rem, 100%), 1fr)); gap: 0.5rem; margin: 0.75rem 0 0; padding: 0; list-style: none }
li { display: flex; margin: 0; border-radius: var(--radius); background: var(--card) }
.open { display: grid; flex: 1; justify-content: start; gap: 0; padding: 0.7rem 1rem; text-align: start }
.delete { height: auto; color: var(--muted-foreground) }

@media (width >= 60rem) {
  .field { height: 100% }
  .words { padding-bottom: 10rem }
}
