.help { width: min(44rem, 100vw - 1.5rem); max-width: none }
h2 { margin: 0; outline: none }
h3 { margin: 0 0 0.15rem; font-size: 1rem }
p { margin: 0.6rem 0; color: var(--ink) }

.topics { display: grid; grid-template-columns: repeat(auto-fit, minmax(15rem, 1fr)); gap: 0.8rem 1.5rem; margin: 0.9rem 0 }
.topics p { margin: 0 }
.trick { padding: 0.7rem 0.9rem; border-radius: var(--radius); background: #fff0c4 }
footer { display: flex; justify-content: end; margin-top: 0.75rem }
