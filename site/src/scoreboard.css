.scoreboard { display: grid; grid-template-columns: 1fr auto 1fr; align-items: center; gap: 0.2rem 0.5rem; margin-bottom: 0.5rem }
p { margin: 0 }

.share { grid-row: 1; color: var(--village-dark); font-weight: 600 }
.share b { font-size: 1.45rem; line-height: 1; font-variant-numeric: tabular-nums }
.share.poppy { grid-column: 3; text-align: right }

.round { grid-area: 1 / 2; display: flex; align-items: center; gap: 0.35rem; color: var(--faded-ink) }
.round.late { color: #a5400b; font-weight: 700 }

.balance { position: relative; grid-column: 1 / -1; height: 0.6rem; border-radius: 1rem; overflow: hidden; background: var(--poppy) }
.balance div { height: 100%; background: var(--bluebell); transition: width 0.5s }
.balance::after { content: ""; position: absolute; inset: 0 calc(50% - 1.5px); background: var(--paper) }

@media (orientation: portrait) and (max-height: 44rem) {
  .scoreboard { margin-bottom: 0.25rem }
}
