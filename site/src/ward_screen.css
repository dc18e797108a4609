.is-waiting { --tone: var(--primary) }
.is-questioned { --tone: light-dark(#d99a1b, #e0b04c) }
.is-not_handed_in { --tone: light-dark(#c9c3b8, #57534c) }
.is-accepted { --tone: light-dark(#3f8a5b, #63b583) }
.segments { display: flex; gap: 3px; height: .7rem }
.segments span { border-radius: .35rem; background: var(--tone) }
.progress ul { display: flex; flex-wrap: wrap; gap: .2rem 1.5rem; margin: .6rem 0 0; padding: 0; list-style: none }
.progress li { margin: 0 }
.progress li::before { content: ""; display: inline-block; width: .65rem; height: .65rem; margin-inline-end: .4rem; border-radius: 50%; background: var(--tone) }
