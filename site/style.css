@import "stet/look";

@palette { color: #1f6fd0; gray: cool }

:root {
  --font-size: 14px;
  --font-code: ui-monospace, "SF Mono", "Cascadia Mono", Menlo, Consolas, monospace;
  --code-max-height: calc(100dvh - 22rem);
  --page-margin: clamp(0.75rem, 2vw, 1.75rem);
}

body { background: var(--sidebar); }
h1, h2, h3, p { margin: 0; }
code { padding: 0; border: 0; background: none; font-family: var(--font-code); font-size: 0.92em; }

.app { display: block; min-height: 100dvh; }

.app.dropping::after {
  content: "Drop the map file to open it";
  position: fixed;
  inset: 0.75rem;
  z-index: 10;
  display: grid;
  place-items: center;
  border: 3px dashed var(--ring);
  border-radius: 1rem;
  background: color-mix(in srgb, var(--background) 88%, transparent);
  font-size: 1.6rem;
  font-weight: 650;
  pointer-events: none;
}

main {
  display: grid;
  grid-template-columns: minmax(0, 1fr) 26rem;
  align-items: start;
  gap: 1.1rem;
  max-width: 130rem;
  margin-inline: auto;
  padding: 1.25rem var(--page-margin) 3rem;
}

@media (width < 62rem) {
  main { grid-template-columns: minmax(0, 1fr); }
  main:has(.has-choice) { padding-bottom: 57dvh; }
}

/* On a phone the tabs take two rows, so that none is hidden off the side. */
[role="tablist"] { flex-wrap: wrap; row-gap: 0; }

.workspace, .panel { display: grid; grid-template-columns: minmax(0, 1fr); gap: 0.85rem; align-content: start; }

.panel {
  --background: var(--card);
  padding: 0.85rem 1.1rem;
  background: var(--card);
  border: 1px solid var(--border);
  border-radius: 0.75rem;
}

/* What fills a region. The fills that need attention differ in pattern and shape as well as color. */
:root {
  --application: light-dark(#2f6fc4, #3a72bf);
  --library: light-dark(#0b8271, #14806f);
  --padding: #e0a010;
  --overlap: light-dark(#c026b3, #ea6cdf);
  --overflow: light-dark(#dc2626, #ff5c5c);
}

.look-application { --fill: var(--application); }
.look-library { --fill: var(--library); }
.look-application, .look-library { background: var(--fill); color: white; }
.look-free { background: var(--secondary); color: var(--muted-foreground); }
.look-gap { background: radial-gradient(var(--input) 0.6px, transparent 1px) 0 0 / 5px 5px var(--secondary); }
.look-padding { --stripe: var(--padding); }
.look-overlap { --stripe: var(--overlap); --slant: -45deg; }

.look-padding, .look-overlap {
  background: repeating-linear-gradient(
    var(--slant, 45deg),
    color-mix(in srgb, var(--stripe) 60%, var(--card)) 0 3px,
    color-mix(in srgb, var(--stripe) 30%, var(--card)) 3px 6px
  );
}

.look-overflow {
  border: solid var(--overflow);
  border-width: 3px 0 3px 3px;
}

.pin-padding, .pin-gap, .pin-overlap { display: grid; place-content: center; }
:is(.pin-padding, .pin-gap, .pin-overlap)::before { content: ""; width: 9px; height: 9px; }
.pin-padding::before { background: var(--padding); clip-path: polygon(50% 0, 100% 100%, 0 100%); }
.pin-gap::before { border: 2px solid var(--input); border-radius: 50%; }
.pin-overlap::before { background: var(--overlap); rotate: 45deg; }

/* A short list whose rows have a name at one end and a detail at the other. */
.rows { margin: 0; padding: 0; list-style: none; }
.rows:empty { display: none; }

.rows > li {
  display: flex;
  flex-wrap: wrap;
  align-items: baseline;
  justify-content: space-between;
  gap: 0 0.75rem;
  margin: 0;
  padding-block: 0.3rem;
  border-top: 1px solid var(--border);
}

button.link { text-align: start; white-space: normal; text-decoration: none; }
button.link:hover { text-decoration: underline; }
