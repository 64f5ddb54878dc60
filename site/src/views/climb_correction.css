.correct-climb { display: flex; width: 100%; min-height: 3.6rem; margin-block: 0.25rem 0.5rem; border: 0; background: var(--muted); font-size: 1.05rem }

@media (width >= 60rem) {
  .correct-climb { width: 16rem }
}

@media print {
  .correct-climb { display: none }
}
