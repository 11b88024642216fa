.footprint { display: grid; grid-template-columns: 1fr 1fr; gap: 0.5rem; margin: 0; }
.footprint div { padding: 0.5rem 0.75rem; border-radius: 0.5rem; background: var(--secondary); }
dt { color: var(--muted-foreground); font-size: 0.85rem; font-weight: 400; }
dd { margin: 0; color: var(--foreground); font-size: 1.15rem; font-weight: 650; }

.chain { margin: 0; padding: 0; list-style: none; }
.chain li { --dot: var(--library); position: relative; margin: 0; padding: 0 0 0.7rem 1.5rem; }
.chain li.origin { --dot: var(--application); }
.chain li:last-child { padding-bottom: 0; }
.chain :global(.piece-link) { font-weight: 650; }
.chain li::before, .chain li:not(:last-child)::after { content: ""; position: absolute; background: var(--dot); }
.chain li::before { top: 5px; left: 2px; width: 12px; height: 12px; border-radius: 50%; }
.chain li::after { top: 20px; bottom: -2px; left: 7px; width: 2px; opacity: 0.45; }
.chain li:last-child::before { outline: 2px solid var(--foreground); outline-offset: 1px; }

li :global(.need), small { color: var(--muted-foreground); }
li :global(.need code) { color: var(--foreground); }
section.places:not(:has(li)) { display: none; }
