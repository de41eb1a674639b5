/* It's always night here, so the scene takes the page's dark colors. */
.pipework { color-scheme: dark; color: #f6ecdf; }
.salt { color: var(--salt); }
.water { color: var(--water); }
.reheat { color: var(--reheat); }

text { fill: currentColor; font-size: 14px; text-anchor: middle; }
.share { font: 600 27px var(--font-heading); }
.heat { font: 600 21px var(--font-heading); }
.branch .salt { font-size: 13px; }
.gap { color: var(--good); font-weight: 600; }
.gap.too-narrow { color: var(--bad); }

.casing { fill: #352a3a; stroke: var(--tone, #a596a8); stroke-width: 2; }
.level { fill: #b8672e; }
.tank + .tank .level { fill: var(--salt); }

.pipe, .stream { fill: none; stroke: currentColor; stroke-linecap: round; }
.pipe { stroke-width: 11; opacity: 0.28; }
.stream { stroke-width: 5; stroke-dasharray: 6 14; opacity: 0; }
.running .stream:not(.idle) { opacity: 1; }

@media (prefers-reduced-motion: no-preference) {
  .running .stream { animation: flow 0.9s linear infinite; }
}

@keyframes flow { to { stroke-dashoffset: -20; } }
