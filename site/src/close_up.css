.close-up { position: relative; min-height: 11rem; margin: 0; overflow: hidden; border: 1px solid var(--rule); border-radius: 0.6rem; }
.close-up > * { position: absolute; }
svg { width: 100%; height: 100%; }

/* Either label can have a line behind it, such as the least flow's, so each hides what it lies on. */
span { left: 50%; translate: 0.2rem 0.2rem; padding-inline: 0.2rem; border-radius: 0.2rem; background-color: var(--paper); color: var(--tone); font-size: 0.8rem; font-weight: 600; white-space: nowrap; }
.upper { translate: calc(-100% - 0.2rem) calc(-100% - 0.2rem); }
figcaption { top: 0.4rem; left: 0.6rem; margin: 0; color: var(--muted-foreground); font-size: 0.78rem; font-weight: 600; }
