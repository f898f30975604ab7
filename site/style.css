@import "stet/look";

@palette { color: #17694f; gray: warm }

:root {
  --font-heading: Charter, "Bitstream Charter", "Iowan Old Style", Georgia, "Liberation Serif", serif;
  --sun: #f5b82e;
  --sun-wash: light-dark(#fdf4dc, #33290f);
  --forest: #123c30;
  --loss: light-dark(#b3362a, #f4968b);
}

h1 { font-size: clamp(1.6rem, 5vw, 2rem); }
h1 .badge { margin-inline-start: 0.5rem; font-family: var(--font-sans); letter-spacing: normal; vertical-align: middle; }
h2 { font-family: var(--font-heading); font-size: 1.35rem; }

/* The frame */

.shell > header { background: var(--forest); color: #f3f7f2; border-color: var(--forest); }
.shell > header .brand { color: inherit; font-family: var(--font-heading); font-size: 1.15rem; }
.shell > header .brand svg { color: var(--sun); }
.shell > header nav { background: var(--forest); }
.shell > header nav a { color: #cfe0d6; }
.shell > header nav a:hover { background: #ffffff14; color: #fff; }
.shell > header nav a[aria-current] { background: #ffffff1f; color: var(--sun); }
.shell > header nav svg { color: inherit; }
.shell > header .today { color: #a9c4b6; font-size: 0.85rem; }
.shell > header :focus-visible { outline-color: var(--sun); }

.sample-notice {
  display: flex;
  flex-wrap: wrap;
  align-items: center;
  justify-content: space-between;
  gap: 0.5rem 1rem;
  padding: 0.5rem 0.5rem 0.5rem 1rem;
  border-radius: var(--radius);
  background: var(--sun-wash);
}

/* Pieces that several screens share */

.amount { font-variant-numeric: tabular-nums; white-space: nowrap; }
.list li > div, .list small { white-space: normal; }
.negative { color: var(--loss); }
.person { display: inline-flex; align-items: center; gap: 0.5rem; color: inherit; font-weight: 500; text-decoration: none; }
.person > :first-child { width: 1.6rem; height: 1.6rem; font-size: 0.65rem; }
.person:hover > span:last-child { text-decoration: underline; }

/* Forms */

dialog h2 { overflow-wrap: anywhere; }
.pair { display: grid; grid-template-columns: repeat(auto-fit, minmax(9rem, 1fr)); align-items: start; gap: 1rem; }
.field { display: grid; gap: 0.4rem; }
.shares { display: grid; grid-template-columns: 1fr 5.5rem 6rem; align-items: center; gap: 0.4rem 0.75rem; }
.shares output { text-align: end; color: var(--muted-foreground); }
.tier-rows { display: grid; grid-template-columns: 7rem 1fr auto; gap: 0.5rem; }
.preview { display: grid; gap: 0.25rem; padding: 0.75rem 1rem; border-radius: var(--radius); background: var(--sun-wash); }
.shares small { grid-column: 1 / -1; }

/* On a phone a row becomes a card, where a line with only a dash is just in the way. */
@media screen and (width < 40rem) {
  td:not(.card-top):has(> .amount.muted) { display: none; }

  /* What an import does with a row needs the card's whole width. */
  .outcomes td:nth-child(4) { flex-basis: 100%; grid-column: 1 / -1; }
}

@media print {
  .shell > header, .sample-notice button, .screen-only { display: none !important; }
}
