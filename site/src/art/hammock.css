.hammock { stroke: var(--ink); stroke-width: 2.8; stroke-linecap: round; stroke-linejoin: round; }
path { fill: var(--tint); }
.rope { fill: none; }
.cloth { fill: #fff6dc; }
.stripe { fill: none; stroke: #ffd9c7; stroke-width: 6; }
