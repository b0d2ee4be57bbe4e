/* The parts are drawn by other files, so their classes are marked as global. */
.creature {
  overflow: visible;
  stroke: var(--ink);
  stroke-width: 2.8;
  stroke-linecap: round;
  stroke-linejoin: round;
}

.shadow { filter: brightness(0) opacity(0.22); }

.part { fill: var(--tint); }

.part :global(.pale) { fill: color-mix(in srgb, var(--tint) 35%, white); }
.part :global(.deep) { fill: var(--deep); }
.part :global(.white) { fill: white; }
.part :global(.cream) { fill: #fff6dc; }
.part :global(.gold) { fill: #ffd04d; }
.part :global(.ink) { fill: var(--ink); stroke: none; }
.part :global(.glint) { fill: white; stroke: none; }
.part :global(.cheek) { fill: #ff5d7d; opacity: 0.4; stroke: none; }
.part :global(.line) { fill: none; }
.part :global(.tinted) { stroke: var(--tint); }
.part :global(.thin) { stroke-width: 2; }
.part :global(.bare) { stroke: none; }
