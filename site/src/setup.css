.setup { width: min(48rem, 100vw - 1.5rem); max-width: none }
h2 { margin: 0 }
legend { margin-bottom: 0.4rem; font-weight: 600 }

fieldset { display: grid; gap: 0.5rem; margin: 0; padding: 0; border: 0 }
.meadows { grid-template-columns: repeat(auto-fit, minmax(7rem, 1fr)) }
.rivals { grid-template-columns: repeat(auto-fit, minmax(7rem, 1fr)) }

/* A card stands in for its radio button, which covers it unseen. */
.choice { position: relative; display: flex; flex-direction: column; align-items: stretch; gap: 0.15rem; margin: 0; padding: 0.5rem; border: 2px solid var(--border); border-radius: var(--radius) }
.choice input { position: absolute; inset: 0; width: 100%; height: 100%; margin: 0; opacity: 0; cursor: pointer }
.choice:has(:checked) { border-color: var(--primary); background: var(--paper) }
.choice:has(:focus-visible) { outline: 2px solid var(--ring); outline-offset: 2px }
.choice > svg { width: 100%; height: auto; margin-bottom: 0.2rem; border-radius: 6px }
.choice small { line-height: 1.25 }
.ribbon { position: absolute; top: 0.2rem; right: 0.2rem; display: flex; align-items: center; gap: 0.15rem; padding: 0.1rem 0.45rem; border-radius: 1rem; background: #ffc93c; font-size: 0.75rem; font-weight: 700; pointer-events: none }

@media (forced-colors: active) {
  .choice:has(:checked) { forced-color-adjust: none; border-color: Highlight; background: Highlight; color: HighlightText; outline-color: CanvasText }
  .choice:has(:checked) small { color: inherit }
  .ribbon { background: Canvas; color: CanvasText }
}
