aside {
  --pinned-top: -0.85rem; /* The panel's padding, through which the calls would show. */
  position: sticky;
  top: 1rem;
  max-height: calc(100dvh - 6rem);
  overflow-y: auto;
  overflow-wrap: anywhere;
  outline: none;
}

.close { position: absolute; top: 0.8rem; right: 0.7rem; }
aside :global(h2) { padding-right: 2rem; font-size: 1.25rem; }
aside :global(section) { display: grid; gap: 0.5rem; margin-top: 0.4rem; }

aside :global(h3) {
  color: var(--muted-foreground);
  font-size: 0.78rem;
  letter-spacing: 0.06em;
  text-transform: uppercase;
}

/* With no room beside the strips, an explanation rises from the bottom of the window. */
@media (width < 62rem) {
  aside { position: static; max-height: none; }

  /* The calls scroll with the page here, so their total sticks to the window. */
  aside:not(.has-choice) { --pinned-top: 0; overflow-y: visible; }

  aside.has-choice {
    position: fixed;
    inset: auto 0 0;
    z-index: 5;
    max-height: 55dvh;
    border-radius: 1rem 1rem 0 0;
    box-shadow: 0 -6px 30px #0004;
  }
}
