.findings { margin: 0; padding: 0; list-style: none; }
li { display: flex; flex-wrap: wrap; align-items: baseline; gap: 0.25rem 0.9rem; margin: 0; padding-block: 0.6rem; }
li p { flex: 1 1 14rem; overflow-wrap: anywhere; }
.badge { width: 4.75rem; justify-content: center; }
