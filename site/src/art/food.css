svg {
  flex: none;
  stroke: var(--ink);
  stroke-width: 2.2;
  stroke-linecap: round;
  stroke-linejoin: round;
}

svg > * { fill: var(--tint); }
svg > .line { fill: none; }
