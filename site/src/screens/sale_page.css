.reason, .sum-up { color: var(--muted-foreground); }
.sum-up { max-width: none; text-align: end; }

.journey { display: flex; margin-block: 1.5rem 0.5rem; padding: 0; list-style: none; }
.journey li { position: relative; display: grid; flex: 1; align-content: start; gap: 0.1rem; margin: 0; }
.journey li:last-child { flex: 0 0 9rem; }
.journey small { color: var(--muted-foreground); }

/* The line after an event is solid if the next one has happened. */
.journey li:not(:last-child)::before {
  content: "";
  position: absolute;
  inset: 0.85rem 0.4rem auto 2.15rem;
  border-top: 2px dashed var(--input);
}
.journey li:has(+ .done)::before { border-top: 2px solid var(--primary); }
.journey li:has(+ .back)::before { border-top: 2px solid var(--loss); }

.mark {
  display: grid;
  place-items: center;
  width: 1.75rem;
  height: 1.75rem;
  margin-bottom: 0.4rem;
  border: 2px solid var(--input);
  border-radius: 50%;
}
.done .mark { border-color: var(--primary); background: var(--primary); color: var(--primary-foreground); }
.back .mark { border-color: var(--loss); background: var(--loss); color: var(--background); }
.ahead .mark { border-color: var(--sun); background: var(--sun-wash); }
.missed strong { color: var(--muted-foreground); font-weight: 400; text-decoration: line-through; }

@media (width < 40rem) {
  .journey { flex-direction: column; gap: 0.75rem; }
  .journey li, .journey li:last-child { flex: none; grid-template-columns: 2.25rem 1fr auto; align-items: center; }
  .journey li::before { display: none; }
  .mark { margin: 0; }
}
