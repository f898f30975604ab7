.tier { padding: 0.25rem 0.7rem; border-radius: 1rem; background: var(--sun-wash); white-space: nowrap; }
