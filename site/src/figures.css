.bars { display: grid; grid-template-columns: minmax(0, max-content) minmax(4rem, 1fr) auto; gap: .4rem .9rem; align-items: center; margin: 0; padding: 0; list-style: none }
.bars li { display: contents }
.bars b { text-align: end; font-variant-numeric: tabular-nums }
.bar { height: .7rem; border-radius: 0 .35rem .35rem 0; background: var(--primary) }
