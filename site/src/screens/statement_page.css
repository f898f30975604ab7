.toolbar, .sheet { width: 100%; max-width: 54rem; margin-inline: auto; }

.sheet {
  display: grid;
  gap: 1.75rem;
  padding: clamp(1rem, 4vw, 2.75rem);
  border: 1px solid var(--border);
  border-top: 6px solid var(--sun);
  border-radius: var(--radius);
  background: var(--card);
  box-shadow: 0 6px 24px #0000000d;
}

.sheet > header { display: flex; flex-wrap: wrap; align-items: end; justify-content: space-between; gap: 1rem; }
hgroup p { color: var(--muted-foreground); }
.payout { display: grid; justify-items: end; gap: 0.6rem; }
.payout strong { font-family: var(--font-heading); font-size: 2rem; line-height: 1; }

.stamp {
  padding: 0.1rem 0.6rem;
  border: 2px dashed;
  border-radius: 4px;
  color: var(--muted-foreground);
  font-size: 0.8rem;
  font-weight: 700;
  letter-spacing: 0.08em;
  text-transform: uppercase;
}
.stamp.paid { border-style: solid; color: var(--primary-text); rotate: -3deg; }

.sheet section { margin: 0; padding: 0; border: 0; }
h2 { display: flex; justify-content: space-between; padding-bottom: 0.4rem; border-bottom: 1px solid var(--foreground); font-size: 1.15rem; break-after: avoid; }
ul { margin: 0; padding: 0; list-style: none; }
li { display: grid; gap: 0.15rem 1rem; max-width: none; margin: 0; padding-block: 0.55rem; border-bottom: 1px solid var(--border); break-inside: avoid; }
li a, .title { color: inherit; font-weight: 600; text-decoration: none; }
li a:hover { text-decoration: underline; }
small { display: block; color: var(--muted-foreground); }
time { color: var(--muted-foreground); }
.lines li { grid-template-columns: 5.75rem 1fr auto; }

.balance { display: grid; gap: 0.4rem; width: min(24rem, 100%); margin: 0 0 0 auto; break-inside: avoid; }
.balance div { display: flex; justify-content: space-between; gap: 1rem; }
.balance dd { margin: 0; font-variant-numeric: tabular-nums; white-space: nowrap; }
.balance .total { padding-block: 0.4rem; border-top: 1px solid; border-bottom: 3px double; }
.balance .total > * { color: inherit; font-size: 1.15rem; font-weight: 700; }

.sheet .calls { padding: 1rem 1.25rem; border-radius: var(--radius); background: var(--sun-wash); }
.calls li { grid-template-columns: 1fr auto; }
.calls li:last-child { border-bottom: 0; }
.calls p { margin-top: 0.6rem; }
.stake { text-align: end; }
.stake span { font-weight: 600; }

@media screen and (width < 40rem) {
  .lines li { grid-template-columns: 1fr auto; }
  time { grid-column: 1 / -1; font-size: 0.8rem; }
  .payout { justify-items: start; }
  .calls li { grid-template-columns: 1fr; }
  .stake { text-align: start; }
}

@media print {
  .sheet { display: block; padding: 0; border: 0; box-shadow: none; }
  .sheet > * + *, .sheet section { margin-top: 1.5rem; }
}
