.verdict { display: grid; gap: 0.3rem; overflow-wrap: anywhere; }
h1 { font-size: clamp(1.5rem, 3vw, 2.1rem); line-height: 1.15; letter-spacing: -0.02em; }
