.sums { display: grid; grid-template-columns: minmax(0, 1fr); gap: 0.35rem; padding: 0.65rem 0.9rem; border-radius: var(--radius); background: var(--cream); box-shadow: var(--lift); font-size: 0.85rem }
h2 { margin: 0; font-size: 1.05rem }
dl { display: grid; gap: 0.1rem; margin: 0 }
dt, dd { margin: 0 }

.gauge { display: grid; grid-template-columns: 4.6rem 1fr 3.8rem; align-items: center; gap: 0.4rem }
.amount { text-align: right; font-variant-numeric: tabular-nums }
.enough .amount { font-weight: 700 }

.track { position: relative; height: 0.5rem; border-radius: 1rem; background: linear-gradient(90deg, #ffdf8c 33%, #ddd3c0 33% 67%, #ffdf8c 67%) }
.track i { position: absolute; top: 50%; width: 0.8rem; height: 0.8rem; border-radius: 50%; translate: -50% -50%; background: #9a8b75; transition: left 0.2s }
.enough i { background: var(--ink) }

.needs { margin: 0; color: var(--faded-ink); line-height: 1.3 }

.shares { width: 100%; margin: 0; padding: 0; border: 0; border-radius: 0; background: none; font-size: inherit }
.shares :global(:is(th, td)) { height: auto; padding: 0.1rem 0; background: none; font-size: inherit }
b { color: var(--village-dark); font-weight: 600 }
