.race { display: grid; gap: 0.45rem; }
.runner { display: grid; grid-template-columns: 12rem 1fr 20rem; align-items: center; gap: 0.2rem 1rem; }
.marks { position: relative; grid-column: 2; height: 1.1rem; }
.marks small { position: absolute; translate: -50%; white-space: nowrap; }
small { color: var(--muted-foreground); }

.track { position: relative; height: 0.75rem; border-radius: 1rem; background: var(--muted); }
.fill { position: absolute; inset: 0 auto 0 0; border-radius: inherit; background: light-dark(#8cc7ae, #3f9f7f); }
.fill.won { background: var(--sun); }
.post { position: absolute; inset-block: -0.2rem; border-inline-start: 2px solid var(--muted-foreground); }

@media (width < 65rem) {
  .race { gap: 0.9rem; }
  .runner { grid-template-columns: 1fr; gap: 0.35rem; }
  .marks { grid-column: 1; }
}
