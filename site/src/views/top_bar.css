header {
  display: flex;
  flex-wrap: wrap;
  align-items: center;
  gap: 0.6rem 1.25rem;
  padding: 0.65rem var(--page-margin);
  background: var(--card);
  border-bottom: 1px solid var(--border);
}

.name { display: flex; align-items: center; gap: 0.5rem; margin-inline-end: auto; font-weight: 650; }
.name :global(svg) { width: 1.4rem; height: 1.4rem; color: var(--primary-text); }
