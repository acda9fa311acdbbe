@import "stet/look";

@palette { color: #b4651b; gray: warm }

:root {
  --radius: 12px;
  --font-heading: "Iowan Old Style", "Palatino Linotype", Georgia, "Liberation Serif", serif;
  --paper: #fbf3df;
  --cream: #fffdf7;
  --ink: #33261a;
  --faded-ink: #6d5c47;
  --bluebell: #3f6fe0;
  --poppy: #e2462f;
  --lift: 0 1px 6px #4a351524;
}

.bluebell { --village: var(--bluebell); --village-dark: #24408f; --village-pale: #e2eaff }
.poppy { --village: var(--poppy); --village-dark: #a52a17; --village-pale: #ffe5de }

body { background: var(--paper); color: var(--ink) }

/* The page: a header, and the meadow with a panel beside it. */

.game {
  display: grid;
  grid-template: auto 1fr / minmax(0, 1fr) min(20rem, 50vw);
  gap: 0.75rem 1.25rem;
  max-width: 110rem;
  min-height: 100dvh;
  margin: 0 auto;
  padding: 0.75rem 1.25rem 1rem;
  background: var(--paper);
  color: var(--ink);
}

.game > header { grid-column: 1 / -1; display: flex; align-items: center; gap: 0.4rem }
.matchup { margin: 0 0.5rem; color: var(--faded-ink) }
.game > header button { background: var(--cream); box-shadow: var(--lift) }
aside { display: flex; flex-direction: column; gap: 0.7rem }
h1 { margin: 0 auto 0 0; font-size: clamp(1.15rem, 4.6vw, 1.9rem) }

/* The stage is as wide as it can be while all of the meadow is in the window. */
.stage { width: min(100%, max(28rem, (100dvh - 9.5rem) * 1700 / 1250)); margin: 0 auto auto }

.board {
  display: block;
  width: 100%;
  border-radius: 18px;
  background: #6a9c48;
  box-shadow: 0 4px 18px #4a35152e;
  touch-action: manipulation;
  user-select: none;
  -webkit-tap-highlight-color: transparent;
}

.board.pointing { cursor: pointer }
.board.wide { aspect-ratio: 1700 / 1250 }
.board.tall { aspect-ratio: 1250 / 1700 }

/* The card at the top of the panel, in the color of whoever is to move or has won. */

.prompt {
  display: grid;
  gap: 0.5rem;
  padding: 0.75rem 0.9rem 0.9rem;
  border-radius: var(--radius);
  border-top: 5px solid var(--village);
  background: var(--cream);
  box-shadow: var(--lift);
}

.prompt h2 { margin: 0; font-size: 1.2rem; color: var(--village-dark) }

/* A long preview has room, so the buttons don't jump about under the pointer. */
.prompt [role="status"] p { min-height: 5lh; margin: 0.15rem 0 0; line-height: 1.3 }

/* High contrast leaves a pressed button's colors to the page, so it has to ask for the theme's. */
@media (forced-colors: active) {
  .game > header button[aria-pressed="true"] { background: Highlight; color: HighlightText; box-shadow: none }
}

/* A phone on its side has no height to spare, so the meadow stays in view as the panel scrolls. */
@media (orientation: landscape) and (min-width: 35rem) and (max-height: 32rem) {
  .game { grid-template-columns: minmax(0, 1fr) 18.5rem; gap: 0.4rem 0.75rem; padding: 0.4rem 0.75rem }
  .stage { position: sticky; top: 0.25rem; width: min(100%, (100dvh - 6rem) * 1700 / 1250) }
  h1 { font-size: 1.15rem }
}

/* With no room beside the meadow, the panel goes below it. */
@media (orientation: portrait), (width < 35rem) {
  .game { grid-template: none / minmax(0, 1fr); align-content: start; gap: 0.5rem; padding: 0.5rem }
  .matchup { display: none }
  .prompt { gap: 0.35rem; padding: 0.35rem 0.7rem 0.6rem }
  .prompt h2 { font-size: 1.05rem }
  .prompt [role="status"] p { min-height: 4lh; font-size: 0.85rem }
  .stage { width: min(100%, max(20rem, (100dvh - 19rem) * 1250 / 1700)) }
}

/* On a small phone, the meadow leaves room under it for the longest preview, of six lines. */
@media (orientation: portrait) and (max-height: 44rem) {
  .game { gap: 0.25rem; padding-top: 0.25rem }
  .game > header { gap: 0.3rem }
  .game > header button { min-height: 0; height: 2rem }
  h1 { font-size: 1rem; line-height: 1 }
  .board { width: min(100%, max(12.5rem, (100dvh - 13.25rem) * 1250 / 1700)); margin-inline: auto }
  .prompt { padding: 0.2rem 0.5rem 0.5rem }
  .prompt h2 { line-height: 1.1 }
  .prompt [role="status"] p { font-size: 0.8rem; line-height: 1.25 }
  .ending [role="status"] p { min-height: 0 }
}
