.puzzles { width: min(52rem, 100vw - 1.5rem); max-width: none }
h2 { margin: 0; outline: none }
.puzzles p { margin: 0.4rem 0 0.8rem }
footer { display: flex; justify-content: end; margin-top: 0.75rem }

ol { display: grid; grid-template-columns: repeat(auto-fit, minmax(min(14rem, 100%), 1fr)); gap: 0.5rem; margin: 0; padding: 0; list-style: none }
li { display: grid; margin: 0 }
li button { display: grid; grid-template-columns: 1fr auto; align-content: start; gap: 0.1rem 0.4rem; padding: 0.55rem 0.7rem; border: 2px solid var(--border); border-radius: var(--radius); text-align: left; white-space: normal }
li button:hover { border-color: var(--primary); background: var(--paper) }
small, .clue { grid-column: 1 / -1; line-height: 1.25 }
.clue { font-size: 0.85rem }

.mark { display: flex; font-size: 1.1rem }
.tick { color: #2c7a2f }
.star { color: #a86a00 }
.star :global(svg) { fill: #ffc93c }

.goal { display: flex; align-items: center; justify-content: space-between; gap: 0.5rem; padding: 0.5rem 0.9rem; border-radius: var(--radius); background: var(--cream); box-shadow: var(--lift) }
.goal p { margin: 0; font-size: 0.85rem; line-height: 1.3 }
.goal button { flex: none }
