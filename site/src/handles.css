#handles, svg { position: absolute; width: 100%; height: 100%; overflow: visible; }

/* A finger on the line drags it, and a finger anywhere else on the graph scrolls the page. */
svg { pointer-events: none; touch-action: none; }
polyline { pointer-events: stroke; fill: none; stroke: transparent; stroke-width: 18; vector-effect: non-scaling-stroke; cursor: ns-resize; }

.handle {
  position: absolute;
  display: flex;
  flex-direction: column;
  align-items: center;
  translate: -50% -0.65rem;
  border-radius: 0.5rem;
  color: var(--tone);
  cursor: ns-resize;
  touch-action: none;
}
.upper { flex-direction: column-reverse; translate: -50% calc(0.65rem - 100%); }
.salt_in, .salt_out { --tone: var(--salt); --ring: var(--salt-line); }
.water_in, .steam_out { --tone: var(--water); --ring: var(--water); }
.salt_in, .steam_out { left: 100%; }

.knob {
  width: 1.3rem;
  height: 1.3rem;
  border: 4px solid var(--ring);
  border-radius: 50%;
  background: var(--paper);
  box-shadow: 0 0 0 4px color-mix(in srgb, var(--ring) 22%, transparent);
  transition: scale 120ms;
}
.handle:hover .knob, .handle:active .knob { scale: 1.2; }

.reading {
  margin-block: 0.3rem;
  text-shadow: 0 0 3px var(--paper), 0 0 3px var(--paper);
  font-size: 0.85rem;
  font-weight: 700;
  line-height: 1.15;
  text-align: center;
  white-space: nowrap;
}
.steam_out .reading { translate: 0.8rem; }
.reading small { display: block; color: inherit; font-size: 0.72rem; font-weight: 400; }
