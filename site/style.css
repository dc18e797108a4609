@import "stet/look";

/* Indigo ink on warm paper, with the vermilion of a seal for what has been stamped. */
@palette { color: #27497c; gray: warm }

/* Many commissioners are retired, so the type is a size larger than usual. */
:root {
  --font-size: 17px;
  --spacing: 4.5px;
  --font-heading: "Iowan Old Style", Charter, Georgia, "Hiragino Mincho ProN", "Yu Mincho", serif;
  --seal: light-dark(#c03a20, #ff9078);
  --paper: light-dark(#faf7f1, #171614);
}

html, body { background: var(--paper) }

/* Signing in */
.porch { max-width: 28rem; padding-top: 10vh }
.porch > .brand { display: flex; gap: .6rem; align-items: center; justify-content: center; font: 600 1.5rem var(--font-heading); color: var(--primary-text) }
.refusal { font-size: 1.4rem }
.sign-in { width: 100%; max-width: 26rem; margin-inline: auto }
.signed-out, .signed-out dialog { visibility: hidden }
.sign-in-again { width: 26rem; border: 0; background: none; box-shadow: none }
.sign-in-again[open] { display: grid; gap: 1rem }
.sign-in-again > .row { order: -1 }
.sign-in-again::backdrop { background: var(--background) }
fieldset[name=code] { display: contents }

/* A long name is cut short, so that the rest of the top bar keeps to one line. */
.shell > header .brand { white-space: nowrap }
.shell > header .wide-only { max-width: min(100vw - 62rem, 14rem); overflow: hidden; text-overflow: ellipsis; white-space: nowrap }

/* On a tablet, the links leave no room for their icons or the person's name. */
@media (48rem <= width <= 66rem) {
  .shell > header {
    nav svg, .wide-only { display: none }
    nav a { padding-inline: .4rem }
  }
}

/* A screen's heading */
main > header > hgroup { flex: 1 1 12rem }
.stepper { display: flex; gap: .25rem; margin-inline-end: .5rem }
.stepper [aria-disabled=true] { opacity: .35; pointer-events: none }
main > nav a, .private { display: flex; gap: .35rem; align-items: center }
.stats.three { grid-template-columns: repeat(3, 1fr); gap: 1rem }
.badge { font-size: .82rem }

/* A table takes its rows' color from --background. */
.card:has(table) { --background: var(--card); --gap: .6rem; padding-block: .5rem 1rem }
.card:has(table):has(input) { padding-top: 1.1rem }
.alert { max-width: none }
.alert:not(.warning) { background: color-mix(in oklab, var(--primary) 10%, var(--card)) }
.two-lines { display: grid; padding-block: .2rem; line-height: 1.35 }

/* A month's seven columns fit a tablet only if they're close together, and their words wrap. */
@media (48rem < width <= 66rem) {
  .standings :is(th, td) { min-width: 0; padding-inline: .3rem }
  .standings :is(th, td):last-child { padding-inline: 1rem 0 }
  .standings th, .standings th * { font-size: .8rem; white-space: normal }
}
.standings .wrap { overflow-wrap: anywhere }

/* Diary entries */
.diary { padding: .25rem .75rem .25rem .25rem; border: 1px solid var(--border); border-radius: var(--radius); background: var(--card) }
.diary > .empty { margin: .5rem 0 .5rem .5rem; border: 0 }
.entry { display: flex; gap: .7rem; align-items: start; padding-block: .45rem }
.entry > div:first-of-type { flex: 1; min-width: 0; padding-top: .2rem; overflow-wrap: anywhere }
.entry p { margin: 0 }
.entry-title { display: flex; flex-wrap: wrap; gap: .1rem .55rem; align-items: baseline }
.entry-title .muted, .entry .note { font-size: .9rem }
.entry .note { margin-top: .15rem; white-space: pre-line; color: var(--muted-foreground) }
.kind-icon { display: grid; flex: none; place-items: center; width: 2rem; height: 2rem; border-radius: 50%; background: var(--muted); color: var(--muted-foreground) }
.kind-icon.counted { background: color-mix(in oklab, var(--primary) 13%, transparent); color: var(--primary-text) }
.entry .remark, .doors .remark { margin-top: .15rem; font-size: .9rem; font-weight: 600; color: var(--seal) }
.entry.deleted strong { text-decoration: line-through }
.entry-buttons { display: flex; flex: none; color: var(--muted-foreground) }

/* The entry form */
.entry-dialog { width: 38rem }
.entry-fields { padding: 0; border: 0 }
.entry-fields:disabled { opacity: .45; pointer-events: none }
.saving { position: absolute; z-index: 1; inset: 50% 1.5rem auto; margin: 0; outline: 0; font-weight: 600 }
.date-and-who { display: grid; grid-template-columns: 11rem minmax(0, 1fr); gap: 1rem }
.kinds { display: flex; flex-flow: row wrap; gap: .4rem; padding: 0; border: 0 }
.kinds legend { margin-bottom: .4rem; padding: 0 }
.kinds label { position: relative; display: flex; gap: .45rem; align-items: center; padding: .25rem .8rem .25rem .3rem; border: 1px solid var(--input); border-radius: 2rem; font-weight: 400; cursor: pointer }
.kinds input { position: absolute; inset: 0; width: 100%; height: 100%; margin: 0; opacity: 0; cursor: pointer }
.kinds label:has(:checked) { border-color: var(--primary); background: var(--primary); color: var(--primary-foreground) }
.kinds label:has(:checked) .kind-icon { background: none; color: inherit }
.kinds label:has(:focus-visible) { outline: 2px solid var(--ring); outline-offset: 2px }

/* The watch list */
.households .link { height: auto; min-width: 2.5rem; min-height: 2.25rem; justify-content: start; font-weight: 600; white-space: normal; overflow-wrap: anywhere; text-align: start }
.household { width: 34rem; max-width: 100vw; overflow-wrap: anywhere }
.household > header { display: grid; grid-template-columns: minmax(0, 1fr) auto; align-items: start }
.household > .note { white-space: pre-line }
.badge.due { background: var(--seal); font-size: .9rem; font-weight: 600; color: var(--card) }
.spelling { display: grid; grid-template-columns: minmax(0, 1fr) auto; gap: .25rem; align-items: end }

/* On a phone each row is a card, whose type is smaller than the look's <small>. */
@media (max-width: 48rem) {
  .households small { font-size: inherit }
}

/* A round */
.round { width: 34rem; padding-bottom: 0; scroll-padding-bottom: 5rem }
.round footer { position: sticky; bottom: 0; align-items: center; padding-bottom: 1rem; background: var(--card) }
.round .form-error { margin-bottom: 1rem }
.doors { margin: 0; padding: 0; list-style: none }
.doors li { margin: 0; border-top: 1px solid var(--border) }
.doors .door { display: flex; gap: .7rem; align-items: center; padding-block: .6rem; cursor: pointer }
.door input { flex: none; width: 1.3rem; height: 1.3rem; margin: 0 }
.door span:first-of-type { flex: 1; min-width: 0; font-weight: 600; overflow-wrap: anywhere }
.visit { display: grid; grid-template-columns: minmax(0, 1fr); gap: .4rem; padding: 0 0 .8rem 2rem }
.visit > * { width: 100%; max-width: none }
.visit textarea { min-height: 0 }

/* A return */
.reminder, .households-due { color: var(--foreground); display: flex; gap: .7rem; align-items: center; font-weight: 600; text-decoration: none }
.reminder span, .households-due span { flex: 1 }
.reminder:hover span, .households-due:hover span { text-decoration: underline }
.reminder + :is(.reminder, .households-due) { margin-top: .5rem }
.return-card { --gap: .7rem }
.return { display: grid; grid-template: auto 1fr / 27rem minmax(0, 1fr); gap: 1.5rem 2rem; align-items: start }
.return > .breakdown { grid-area: 1 / 2 / 3; margin: 0; padding: 0; border: 0 }
.breakdown > header { margin: 0; display: flex; gap: 1rem; align-items: start; justify-content: space-between }
.breakdown > header > hgroup { flex: 1 1 14rem }
.standing { display: grid; gap: .3rem }
.standing p { margin: 0 }
.standing button { height: auto; padding-block: .4rem; white-space: normal }
.standing q { font-size: 1.1rem; color: var(--foreground); overflow-wrap: anywhere }
.card:has(.sheet) { container-type: inline-size }
.sheet .link { flex: 0 1 auto; min-width: 0; height: auto; white-space: normal; text-align: start }
.sheet .line { display: flex; gap: .4rem; align-items: center }
.sheet tr:has(.line:not(.topic)) td { font-size: 1.1rem; font-weight: 600 }
.sheet .topic { padding-inline-start: 1.1rem }
.sheet .questioned svg { flex: none; color: var(--warning) }
.sheet .differs { font-weight: 700; color: var(--seal); text-decoration: underline 2px; text-underline-offset: .2em }
.seal { display: grid; flex: none; place-content: center; width: 7.5rem; height: 7.5rem; margin: 0; border: 3px double var(--seal); border-radius: 50%; font: .8rem/1.5 var(--font-heading); text-align: center; color: var(--seal); rotate: -9deg }
.seal b { border-bottom: 1px solid; font-size: 1.15rem }
.seal span { max-width: 5.5rem; overflow: hidden; text-overflow: ellipsis; white-space: nowrap }
.history { margin: 0; padding: 0; list-style: none }
.history li { position: relative; margin: 0 0 0 .3rem; padding: 0 0 .9rem 1.1rem; border-inline-start: 2px solid var(--border); font-size: .92rem; overflow-wrap: anywhere }
.history li:last-child { border-color: transparent }
.history li::before { content: ""; position: absolute; inset: .4rem auto auto -6px; width: 10px; height: 10px; border-radius: 50%; background: var(--muted-foreground) }
.history p { margin: 0 }
.history small { font-size: .85rem; color: var(--muted-foreground) }

/* On a phone, two columns of figures just fit beside the names. */
@container (max-width: 23rem) {
  .sheet th { font-size: .8rem }
  .sheet tr > * { min-width: 0; padding-inline-end: 0 }
  .sheet tr > * + * { padding-inline-start: .75rem }
}

/* Three columns of figures leave no room for a total's name, so it goes on a line above them. */
@container (max-width: 36rem) {
  .sheet:has(th:nth-child(4)) {
    table, thead, tbody { display: block }
    tr { display: flex; flex-wrap: wrap; border-bottom: 1px solid var(--border) }
    th, td { flex: 1 1 1px; width: auto; min-width: 0; height: auto; padding: .2rem 0; border: 0; background: none; box-shadow: none }
    th { font-size: .8rem }
    tr > :first-child { flex-basis: 100%; max-width: none; padding-bottom: 0 }
  }
}

/* A main column, and a narrow one that goes under it on a phone */
.with-aside { display: grid; grid-template-columns: minmax(0, 1fr) 21rem; gap: 1.5rem; align-items: start }

@media (max-width: 56rem) {
  .with-aside { grid-template-columns: minmax(0, 1fr) }
  .return { grid-template: auto / minmax(0, 1fr) }
  .return > .breakdown { grid-area: auto }
}

@media (max-width: 30rem) {
  .date-and-who { grid-template-columns: minmax(0, 1fr) }
  .kind-icon, .seal { display: none }
  .kinds label { padding: .4rem .8rem }
}

/* A printed return may be passed on, so it leaves out the diary entries. */
@media print {
  html, body { background: none }
  .return, .review { display: flex; flex-direction: column; align-items: stretch }
  .breakdown, .standing, .stepper, .decision, main > header > button, .shell > header > .row { display: none !important }

  /* The look would print an open dialog in place of the page, and a dialog may name a resident. */
  dialog { display: none !important }
}
