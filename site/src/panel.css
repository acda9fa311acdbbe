.prompt {
  display: grid;
  gap: 0.5rem;
  padding: 0.75rem 0.9rem 0.9rem;
  border-radius: var(--radius);
  border-top: 5px solid var(--village);
  background: var(--cream);
  box-shadow: var(--lift);
}

h2 { margin: 0; font-size: 1.3rem; color: var(--village-dark) }

/* The longest preview has room, so the buttons don't jump about under the pointer. */
[role="status"] p { min-height: 4lh; margin: 0.15rem 0 0; line-height: 1.3 }

.crew { display: grid; grid-template-columns: repeat(3, 1fr); gap: 0.4rem }
.crew button { height: 2.75rem; gap: 0.4rem; padding: 0 0.3rem }
.crew button[aria-pressed="true"] { background: var(--village-pale); border-color: var(--village); outline-offset: 2px }
.crew b { display: grid; place-items: center; width: 1.6rem; height: 1.6rem; border-radius: 50%; background: var(--village-dark); color: white }
.crew span { display: grid; line-height: 1.05; text-align: left }

.story { display: grid; gap: 0.4rem; margin: 0; padding: 0; list-style: none; font-size: 0.85rem; line-height: 1.3 }
.story li { margin: 0; padding-left: 0.6rem; border-left: 4px solid var(--village) }
.story li + li { color: var(--faded-ink) }
