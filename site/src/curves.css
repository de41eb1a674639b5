polyline, line { fill: none; stroke-width: 3; stroke-linejoin: round; vector-effect: non-scaling-stroke; }
.salt { stroke: var(--salt-line); stroke-width: 4; }
.water { stroke: var(--water); }

/* It often lies on the superheater's line, which shows through its gaps. */
.reheat { stroke: var(--reheat); stroke-dasharray: 12 5; }
.least-flow { stroke: var(--salt-line); stroke-width: 1.5; stroke-dasharray: 6 5; }
.bands { opacity: 0.17; }
.keep-out { fill: var(--water); }
.pinch { stroke: var(--good); }
.too-narrow .keep-out { fill: var(--bad); }
.too-narrow .pinch { stroke: var(--bad); }
