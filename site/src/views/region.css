.region { gap: 0.5rem; scroll-margin: 1rem; }
header { display: flex; flex-wrap: wrap; align-items: center; gap: 0.25rem 0.7rem; }
h2 { font: 700 1.05rem var(--font-code); overflow-wrap: anywhere; }
.sum { color: var(--muted-foreground); font-variant-numeric: tabular-nums; }
.sum b { white-space: nowrap; }
.sum b:not(.danger) { color: var(--foreground); }
.zoom { display: flex; align-items: center; margin-inline-start: auto; }
.in-view { margin-inline-end: 0.5rem; font-size: 0.82rem; }
