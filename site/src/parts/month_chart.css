.plot { display: flex; }
.month { display: grid; flex: 1; min-width: 0; max-width: 7rem; padding-bottom: 0.25rem; border-radius: var(--radius); color: inherit; text-align: center; text-decoration: none; }
.month:hover { background: var(--muted); }
.above, .below { display: flex; align-items: center; }
.above { flex-direction: column-reverse; border-bottom: 1px solid var(--foreground); }
.below { flex-direction: column; }
.part { flex: none; width: 62%; }
small { font-size: clamp(0.62rem, 2.4vw, 0.78rem); font-variant-numeric: tabular-nums; }

.commission { background: light-dark(#17694f, #3f9f7f); }
.leading { background: light-dark(#8cc7ae, #b5e0ce); }
.bonus { background: var(--sun); }
.reversals { background: var(--loss); }

.legend { display: flex; flex-wrap: wrap; gap: 0.25rem 1rem; color: var(--muted-foreground); font-size: 0.85rem; }
.legend i { display: inline-block; width: 0.7rem; height: 0.7rem; margin-inline-end: 0.35rem; border-radius: 2px; }
