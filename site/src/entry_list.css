.day { display: grid; grid-template-columns: 3.25rem minmax(0, 1fr); gap: .5rem; margin: 0; padding: .35rem 0; border: 0; border-top: 1px solid var(--border) }
.day:first-of-type { border-top: 0 }
.day h3 { display: grid; align-content: start; justify-items: center; margin: 0; padding-top: .45rem; line-height: 1.1 }
.day h3 b { font-size: 1.4rem; font-weight: 600 }
.day h3 small { font-family: var(--font-sans); font-size: .75rem; font-weight: 400; color: var(--muted-foreground) }
.day ul { margin: 0; padding: 0; list-style: none }
