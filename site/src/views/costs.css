.calls { display: grid; margin: -0.4rem -0.5rem; }
.ranked { display: grid; grid-template-columns: auto minmax(0, 1fr); }

/* All of the row's start ticks it, so that a finger needn't hit the box. */
.tick { align-items: start; margin: 0; padding: 0.6rem 0.5rem; cursor: pointer; }

.call {
  display: grid;
  grid-template-columns: minmax(0, 1fr) auto;
  gap: 0.2rem 0.75rem;
  padding: 0.5rem;
  border-radius: 0.5rem;
  text-align: start;
  white-space: normal;
}

.call:hover { background: var(--secondary); }
.call code { color: var(--primary-text); font-weight: 650; }
.call small, .meter { grid-column: 1 / -1; color: var(--muted-foreground); }
.meter, .meter i { display: block; height: 6px; border-radius: 3px; background: var(--accent); }
.meter i { background: var(--library); }
.success, .danger { font-weight: 600; }

.total {
  display: grid;
  gap: 0.4rem;
  justify-items: start;
  padding: 0.6rem 0.75rem;
  border-radius: 0.5rem;
  background: var(--secondary);
}
