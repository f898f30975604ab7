.counts { grid-template-columns: repeat(auto-fit, minmax(5.5rem, 1fr)); }
.correction { display: flex; align-items: start; gap: 0.6rem; }
.correction input { flex: none; margin-block-start: 0.15rem; }
.correction small { display: block; white-space: normal; }
.correction small.negative { color: var(--loss); }
.correction del { color: var(--muted-foreground); }
.correction ins { font-weight: 600; text-decoration: none; }
.terms, .quiet { max-width: none; }
