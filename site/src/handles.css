#handles, svg { position: absolute; width: 100%; height: 100%; overflow: visible; }
#handles { container-type: size; }

/* A finger on the line drags it, and a finger anywhere else on the graph scrolls the page. */
svg { pointer-events: none; touch-action: none; }
polyline { pointer-events: stroke; fill: none; stroke: transparent; stroke-width: 18; vector-effect: non-scaling-stroke; cursor: ns-resize; }

.handle {
  position: absolute;
  left: var(--x);
  display: grid;
  place-items: center;
  width: var(--ring-size);
  height: var(--ring-size);
  translate: -50% -50%;
  border-radius: 50%;
  color: var(--tone);
  cursor: ns-resize;
  touch-action: none;
}
.salt_in, .salt_out { --tone: var(--salt); --ring: var(--salt-line); }
.water_in, .steam_out { --tone: var(--water); --ring: var(--water); }
.reheat_in, .reheat_out { --tone: var(--reheat); --ring: var(--reheat); }
.salt_out, .water_in { --x: calc(var(--inset) * var(--ring-size)); }
.salt_in, .steam_out, .reheat_out { --x: calc(100cqw - var(--inset) * var(--ring-size)); }
.reheat_in { --x: clamp(var(--cold-inset) * var(--ring-size), var(--reheater-inlet) * 1cqw, 100cqw - var(--inset) * var(--ring-size)); }

.knob {
  width: 1.3rem;
  height: 1.3rem;
  border: 4px solid var(--ring);
  border-radius: 50%;
  background: var(--paper);
  box-shadow: 0 0 0 3px color-mix(in srgb, var(--ring) 22%, transparent);
  transition: scale 120ms;
}
.handle:hover .knob, .handle:active .knob { scale: 1.2; }

/* Wherever its ring is, a label is in the margin, beyond a ring that has stepped outward. */
.reading {
  position: absolute;
  top: calc(50% + var(--label-drop) * 1cqh);
  left: calc(50% - var(--x) + 100cqw + var(--ring-size));
  translate: 0 -50%;
  padding-inline: 0.2rem;
  background: var(--paper);
  font-size: 0.85rem;
  font-weight: 700;
  line-height: 1.15;
  white-space: nowrap;
}
:is(.salt_out, .water_in) .reading { left: auto; right: calc(50% + var(--x) + var(--ring-size)); text-align: right; }
.reading small { display: block; color: inherit; font-size: 0.72rem; font-weight: 400; }

@media (max-width: 34rem) {
  .reading { padding-inline: 0.1rem; font-size: 0.75rem; line-height: 1.3; }
  .reading small { font-size: 0.68rem; }
}
