/* All of the row's start ticks it, so that a finger needn't hit the box. */
.tick { align-items: start; margin: 0; padding: 0.6rem 0.5rem; cursor: pointer; }
.tick input { scroll-margin-block: 0.6rem; }

/* ranking.css sets --total-height, since the calls have to stay clear of that. */
.total {
  display: grid;
  gap: 0.4rem;
  justify-items: start;
  max-height: var(--total-height);
  margin: 0 -0.5rem 0.85rem;
  padding: 0.6rem 0.75rem;
  overflow-y: auto;
  border: 1px solid var(--border);
  border-radius: 0.5rem;
  background: var(--sidebar);
  box-shadow: 0 2px 8px #0002;
}
