.chart { --names: 12rem; display: grid; gap: 0.5rem; }
.member { display: grid; grid-template-columns: var(--names) 1fr; align-items: center; }
.axis { position: relative; height: 1.2rem; margin-inline-start: var(--names); }
.axis span { position: absolute; padding-inline-start: 0.3rem; border-inline-start: 1px solid var(--border); color: var(--muted-foreground); font-size: 0.75rem; }
.track { position: relative; height: 1.6rem; border-radius: 4px; background: var(--muted); }

.bar {
  position: absolute;
  inset-block: 0;
  overflow: hidden;
  border-radius: 4px;
  background: light-dark(#c9e5d8, #1f4a3b);
  font-size: 0.75rem;
  line-height: 1.6rem;
  text-indent: 0.5rem;
  text-overflow: ellipsis;
  white-space: nowrap;
}
.bar.leader { background: var(--sun); color: #2b2000; font-weight: 600; }
.now { position: absolute; inset-block: -0.3rem; border-inline-start: 2px solid var(--primary); }

@media (width < 40rem) {
  .chart { --names: 0rem; gap: 0.6rem; }
  .member { grid-template-columns: 1fr; gap: 0.25rem; }
  .axis span { padding-inline-start: 2px; font-size: 0.65rem; }
}
