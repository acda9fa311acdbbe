.crew { display: grid; grid-template-columns: repeat(3, 1fr); gap: 0.4rem }
.crew button { height: 2.75rem; gap: 0.4rem; padding: 0 0.3rem }
.crew button[aria-pressed="true"] { background: var(--village-pale); border-color: var(--village); outline-offset: 2px }
.crew b { display: grid; place-items: center; width: 1.6rem; height: 1.6rem; border-radius: 50%; background: var(--village-dark); color: white }
.crew span { display: grid; line-height: 1.05; text-align: left }

.score { color: var(--village-dark) }
.puzzle-name { display: block }

.story { display: grid; gap: 0.4rem; margin: 0; padding: 0; list-style: none; font-size: 0.85rem; line-height: 1.3 }
.story li { margin: 0; padding-left: 0.6rem; border-left: 4px solid var(--village) }
.story li + li { color: var(--faded-ink) }

.controls { display: flex; gap: 0.3rem }
.controls button { padding-inline: 0.55rem }
.controls .primary { flex: 1 }

h2 { display: flex; align-items: baseline; justify-content: space-between; gap: 0.4rem; white-space: nowrap }
h2 small { font-size: 0.75rem; font-weight: 400; color: var(--faded-ink) }

@media (orientation: portrait) {
  .crew button { height: 2.25rem }
}

@media (forced-colors: active) {
  .crew button[aria-pressed="true"] { background: Highlight; border-color: Highlight; color: HighlightText }
  .crew button[aria-pressed="true"] b { background: none; color: inherit }
}
