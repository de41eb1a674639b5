polyline, line { fill: none; stroke-width: 3; stroke-linejoin: round; vector-effect: non-scaling-stroke; }
.salt { stroke: var(--salt-line); stroke-width: 4; }
.water { stroke: var(--water); }
.least-flow { stroke: var(--salt-line); stroke-width: 1.5; stroke-dasharray: 6 5; }
.keep-out { fill: var(--water); opacity: 0.17; }
.pinch { stroke: var(--good); }
.too-narrow .keep-out { fill: var(--bad); }
.too-narrow .pinch { stroke: var(--bad); }
