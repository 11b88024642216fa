.ranking { --total-height: 40dvh; outline: none; }
.ranking > p { margin-bottom: 0.85rem; }

.calls { display: grid; margin: -0.4rem -0.5rem; }
.ranked { display: grid; grid-template-columns: auto minmax(0, 1fr); }

/* All of the row's start ticks it, so that a finger needn't hit the box. */
.tick { align-items: start; margin: 0; padding: 0.6rem 0.5rem; cursor: pointer; }
.tick input { scroll-margin-block: 0.6rem; }

.call {
  display: grid;
  grid-template-columns: minmax(0, 1fr) auto;
  gap: 0.2rem 0.75rem;
  padding: 0.5rem;
  border-radius: 0.5rem;
  text-align: start;
  white-space: normal;
}

.call:hover { background: var(--secondary); }
.call code { color: var(--primary-text); font-weight: 650; }
.call small, .meter { grid-column: 1 / -1; color: var(--muted-foreground); }
.meter, .meter i { display: block; height: 6px; border-radius: 3px; background: var(--accent); }
.meter i { background: var(--library); }
.success, .danger { font-weight: 600; }

/* The total stays over the calls as they scroll, and the keyboard's focus stays clear of it. */
.pinned { position: sticky; top: var(--pinned-top); z-index: 1; }

.pinned:has(.total) ~ :is(.still-read, .calls) :global(:focus-visible) {
  scroll-margin-top: calc(var(--total-height) + 1rem);
}

.total {
  display: grid;
  gap: 0.4rem;
  justify-items: start;
  max-height: var(--total-height);
  margin: 0 -0.5rem 0.85rem;
  padding: 0.6rem 0.75rem;
  overflow-y: auto;
  border: 1px solid var(--border);
  border-radius: 0.5rem;
  background: var(--sidebar);
  box-shadow: 0 2px 8px #0002;
}
