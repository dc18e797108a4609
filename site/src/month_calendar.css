.calendar { display: grid; grid-template-columns: repeat(7, minmax(0, 1fr)); gap: .3rem; place-items: center }
small { font-size: .72rem; color: var(--muted-foreground) }
button { display: grid; place-items: center; width: 100%; max-width: 2.6rem; aspect-ratio: 1; padding: 0; border: 2px solid transparent; border-radius: 50%; font-variant-numeric: tabular-nums }
button:hover:enabled { background: var(--muted) }
button:disabled { opacity: .35 }
button.active { border-color: var(--seal); font-weight: 600; color: var(--seal) }
button[aria-current] { background: var(--muted); text-decoration: underline; text-underline-offset: .2em }
