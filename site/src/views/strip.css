.strip { container-type: inline-size; user-select: none; }
.bands, .bar, .pins, .ruler { position: relative; }
.band, .mark, .chosen, .overflow, .pin, .ruler > span { position: absolute; top: 0; height: 100%; min-height: 0; }

.bands { height: 1.35rem; margin-bottom: 3px; }

.band {
  container-type: inline-size;
  min-width: 0;
  padding: 0;
  border-radius: 4px 4px 0 0;
  background: var(--accent);
  box-shadow: inset -1px 0 var(--card);
  font: 0.8rem var(--font-code);
  text-align: start;
}

.band:hover { background: var(--selected); color: var(--primary-text); }
.band span, .label > * { display: block; padding-inline: 5px; overflow: hidden; white-space: nowrap; text-overflow: ellipsis; }

.bar { height: 3.4rem; cursor: pointer; touch-action: pan-y; }
.marks { position: absolute; inset: 0; overflow: hidden; border-radius: 0 0 4px 4px; }
.edged { box-shadow: inset 1px 0 color-mix(in srgb, var(--card) 70%, transparent); }
.label { container-type: inline-size; display: grid; align-content: center; height: 100%; font-size: 0.82rem; line-height: 1.3; }
.label span { font-weight: 600; }
.label small { color: inherit; font-size: 0.78rem; }
.overflow { right: 0; border-block-width: 7px; }
.dimmed { background: color-mix(in srgb, var(--fill) 22%, var(--card)); color: var(--muted-foreground); }
.chosen { border: 2px solid var(--foreground); box-shadow: inset 0 0 0 1px var(--card); }

@container (width < 40px) {
  .band span, .label > * { display: none; }
}

.tip {
  position: absolute;
  z-index: 2;
  bottom: calc(100% + 3px);
  padding: 0.2rem 0.55rem;
  border-radius: 5px;
  background: var(--foreground);
  color: var(--background);
  white-space: nowrap;
  pointer-events: none;
}

.pins { height: 1.15rem; }
.pin { width: 1.15rem; min-width: 0; padding: 0; translate: -50%; }
.pin:hover { scale: 1.35; }

.ruler { height: calc(1.1rem + 4px); border-top: 1px solid var(--border); color: var(--muted-foreground); font: 0.74rem/1.5 var(--font-code); }

/* The addresses are below the tick marks, since one may be wider than the space between two. */
.ruler > span { container: tick / inline-size; right: 0; height: 4px; border-left: 1px solid var(--input); }
.ruler span span { position: absolute; top: 100%; left: -1px; }

/* An address is left out if it would run off the end, or into its neighbor. */
@container tick (width < 5rem) {
  .ruler span span { display: none; }
}

@container (width < 44rem) {
  .ruler > span:nth-child(even) { font-size: 0; }
}

@container (width < 19rem) {
  .ruler { font-size: 0.64rem; }
}

.legend { display: flex; flex-wrap: wrap; gap: 0.25rem 0.9rem; color: var(--muted-foreground); font-size: 0.88rem; }
.legend > span:not(.hint) { display: flex; align-items: center; gap: 0.3rem; }
.swatch { width: 0.95rem; height: 0.95rem; border-radius: 3px; outline: 1px solid var(--border); }
