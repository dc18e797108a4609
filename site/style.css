@import "stet/look";

/* Indigo ink on warm paper, with the vermilion of a seal for what has been stamped. */
@palette { color: #27497c; gray: warm }

/* Many commissioners are retired, so the type is a size larger than usual. */
:root {
  --font-size: 17px;
  --font-heading: "Iowan Old Style", Charter, Georgia, "Hiragino Mincho ProN", "Yu Mincho", serif;
  --seal: light-dark(#c03a20, #ff9078);
  --paper: light-dark(#faf7f1, #171614);
}

body { background: var(--paper) }

/* Signing in */
.porch { max-width: 28rem; padding-top: 10vh }
.porch > .brand { display: flex; gap: .6rem; align-items: center; justify-content: center; font: 600 1.5rem var(--font-heading); color: var(--primary-text) }
.sign-in { width: 100%; max-width: 26rem; margin-inline: auto }
.signed-out { visibility: hidden }
.sign-in-again { width: 26rem; border: 0; background: none; box-shadow: none }
.sign-in-again[open] { display: grid; gap: 1rem }
.sign-in-again > .row { order: -1 }
.sign-in-again::backdrop { background: var(--background) }
fieldset[name=code] { display: contents }

/* A screen's heading */
main > header > hgroup { flex: 1 1 12rem }
.stepper { display: flex; gap: .25rem }
.stepper [aria-disabled=true] { opacity: .35; pointer-events: none }
.private { display: flex; gap: .35rem; align-items: center }

/* Diary entries */
.diary { padding: .25rem .75rem .25rem .25rem; border: 1px solid var(--border); border-radius: var(--radius); background: var(--card) }
.diary > .empty { margin: .5rem 0 .5rem .5rem; border: 0 }
.entry { display: flex; gap: .7rem; align-items: start; padding-block: .45rem }
.entry > div:first-of-type { flex: 1; min-width: 0; padding-top: .2rem; overflow-wrap: anywhere }
.entry p { margin: 0 }
.entry-title { display: flex; flex-wrap: wrap; gap: .1rem .55rem; align-items: baseline }
.entry-title .muted, .entry .note { font-size: .9rem }
.entry .note { margin-top: .15rem; white-space: pre-line; color: var(--muted-foreground) }
.kind-icon { display: grid; flex: none; place-items: center; width: 2rem; height: 2rem; border-radius: 50%; background: var(--muted); color: var(--muted-foreground) }
.kind-icon.counted { background: color-mix(in oklab, var(--primary) 13%, transparent); color: var(--primary-text) }
