@import "stet/look";

@palette { color: #1f6fd0; gray: cool }

:root {
  --font-size: 14px;
  --font-code: ui-monospace, "SF Mono", "Cascadia Mono", Menlo, Consolas, monospace;
  --page-margin: clamp(0.75rem, 2vw, 1.75rem);
}

body { background: var(--sidebar); }
h1, h2, h3, p { margin: 0; }
code { padding: 0; border: 0; background: none; font: 0.92em var(--font-code); }

.app { display: block; min-height: 100dvh; }

.app.dropping::after {
  content: "Drop the map file to open it";
  position: fixed;
  inset: 0.75rem;
  z-index: 10;
  display: grid;
  place-items: center;
  border: 3px dashed var(--ring);
  border-radius: 1rem;
  background: color-mix(in srgb, var(--background) 88%, transparent);
  font-size: 1.6rem;
  font-weight: 650;
  pointer-events: none;
}

main { max-width: 110rem; margin-inline: auto; padding: 1.25rem var(--page-margin) 3rem; }
.workspace, .panel { display: grid; grid-template-columns: minmax(0, 1fr); gap: 0.85rem; align-content: start; }

.panel {
  padding: 0.85rem 1.1rem;
  background: var(--card);
  border: 1px solid var(--border);
  border-radius: 0.75rem;
}
