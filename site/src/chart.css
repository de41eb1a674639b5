.chart { --left: 8.4rem; --right: 5.4rem; --ring-size: 1.5rem; grid-area: chart; display: flex; flex-direction: column; }

.hint { margin-bottom: 0.3rem; }
.hint strong { color: var(--salt); }

.legend { display: flex; flex-wrap: wrap; gap: 0.1rem 1rem; padding: 0; list-style: none; color: var(--muted-foreground); font-size: 0.78rem; }
.legend li { display: flex; align-items: center; gap: 0.35rem; margin: 0; }
.legend li::before { content: ""; width: 1.1rem; }
.key-salt::before { border-top: 3px solid var(--salt-line); }
.key-water::before { border-top: 3px solid var(--water); }
.key-reheat::before { border-top: 3px dashed var(--reheat); }
.key-band::before { border-top: 10px solid var(--water); opacity: 0.2; }
.key-band.too-narrow::before { border-color: var(--bad); }
.key-least::before { border-top: 2px dashed var(--salt-line); }

/* rings.stet counts on this least height, and on the size of a ring. */
.plot { container-type: inline-size; position: relative; flex: 1; min-height: 27rem; margin: 1.5rem var(--right) 0 var(--left); user-select: none; }
.plot > div, .plot > svg { position: absolute; }
.plot > svg { width: 100%; height: 100%; overflow: visible; }

.boiling { top: 0; bottom: 0; border-inline: 1px solid var(--rule); background: color-mix(in srgb, var(--water) 3%, transparent); }
.tick, .too-cold { left: 0; right: 0; color: var(--muted-foreground); font-size: 0.72rem; }
.tick { left: calc(-1 * var(--left)); border-top: 1px solid color-mix(in srgb, var(--rule) 70%, transparent); }
.tick span { position: absolute; bottom: 0; }

.leader { right: calc(-1 * var(--ring-size)); border-top: 1.5px dotted var(--reheat); }

.too-cold {
  --tone: var(--muted-foreground);
  bottom: 0;
  padding: 0.15rem 0.4rem;
  overflow: hidden;
  border-top: 1px solid var(--tone);
  background: repeating-linear-gradient(135deg, color-mix(in srgb, var(--tone) 13%, transparent) 0 1px, transparent 1px 8px);
  color: var(--tone);
  font-weight: 600;
  text-align: right;
}

.pinch-tag {
  --tone: var(--good);
  --offset: 0.4rem;

  /* On a narrow graph, the tag slides in to keep clear of the rings at the end. */
  translate: min(var(--offset), 100cqw - var(--across) * 1cqw - 100% - var(--ring-size)) 0.4rem;
  padding: 0.1rem 0.55rem;
  border-radius: 0 0.7rem 0.7rem;
  background: var(--tone);
  color: var(--paper);
  font-size: 0.8rem;
  font-weight: 600;
  white-space: nowrap;
  pointer-events: none;
}
.pinch-tag.leftward { translate: max(-100% - var(--offset), var(--ring-size) - var(--across) * 1cqw) calc(-100% - 0.2rem); border-radius: 0.7rem 0.7rem 0; }
.pinch-tag.beside-handle { --offset: 2.2rem; }
.pinch-tag.beside-handle.leftward { --offset: 3rem; }
.broken { --tone: var(--bad); }

.heat-axis { margin: 0 var(--right) 0 var(--left); }
.heat-axis p { display: flex; justify-content: space-between; gap: 0.5rem; white-space: nowrap; color: var(--muted-foreground); font-size: 0.75rem; }
.bar { display: flex; height: 0.55rem; margin-bottom: 0.15rem; }
.bar div { background: var(--tone); }

/* A label that's wider than its part of the bar takes the room from the boiler's, which is between
   the others. If that isn't enough, the labels spread into the margins. */
.shares { display: flex; align-items: start; justify-content: center; gap: 0; margin: 0.6rem var(--right) 0 var(--left); }
.shares div { display: block; min-width: min-content; padding-inline: 0.4rem; border-left: 4px solid var(--tone); }
.shares .tone-boiler { flex-shrink: 1000; }
.shares dt, .shares span { color: var(--muted-foreground); font-size: 0.78rem; }
.shares span { display: block; white-space: nowrap; }

/* The third title may take two lines. If the graph gave up the room, it would move during a drag. */
.shares.reheated { min-height: 5rem; }
.shares.reheated .tone-both_branches dt { min-width: 6.2em; }
.shares strong { font: 600 1.35rem/1.1 var(--font-heading); }

@media (max-width: 34rem) {
  .chart { --left: 4.7rem; --right: 4.7rem; padding-inline: 0.4rem; }
  .too-cold { padding-inline: 0.15rem; font-size: 0.68rem; }
  .tick.covered span { display: none; }
  .shares div { padding-inline: 0.25rem; }
}
