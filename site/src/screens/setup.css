.tier { padding: 0.25rem 0.7rem; border-radius: 1rem; background: var(--sun-wash); white-space: nowrap; }
.tiers li { flex-wrap: wrap; align-items: center; }
.tiers li > div { flex: 1 0 auto; }
.tiers .row { flex: 0 1 auto; flex-wrap: wrap; max-width: 100%; }
