.ranking { --total-height: 40dvh; outline: none; }
.ranking > :global(p) { margin-bottom: 0.85rem; }

.calls { display: grid; margin: -0.4rem -0.5rem; }
.ranked { display: grid; grid-template-columns: auto minmax(0, 1fr); }

.call {
  display: grid;
  grid-template-columns: minmax(0, 1fr) auto;
  gap: 0.2rem 0.75rem;
  padding: 0.5rem;
  border-radius: 0.5rem;
  text-align: start;
  white-space: normal;
}

.call:hover { background: var(--secondary); }
.call code { color: var(--primary-text); font-weight: 650; }
.call small, .meter { grid-column: 1 / -1; color: var(--muted-foreground); }
.meter, .meter i { display: block; height: 6px; border-radius: 3px; background: var(--accent); }
.meter i { background: var(--library); }

/* The total stays over the calls as they scroll, and the keyboard's focus stays clear of it. */
.pinned { position: sticky; top: var(--pinned-top); z-index: 1; }

.pinned:has(:global(.total)) ~ :global(:is(.still-read, .calls) :focus-visible) {
  scroll-margin-top: calc(var(--total-height) + 1rem);
}
