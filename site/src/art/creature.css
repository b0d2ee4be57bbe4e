/* The parts are drawn by other files, so their classes are marked as global. */
.creature {
  overflow: visible;
  stroke: var(--ink);
  stroke-width: 2.8;
  stroke-linecap: round;
  stroke-linejoin: round;
}

.shadow { filter: brightness(0) opacity(0.22); }

.part { fill: var(--tint); }

.part :global(.pale) { fill: color-mix(in srgb, var(--tint) 35%, white); }
.part :global(.deep) { fill: var(--deep); }
.part :global(.white) { fill: white; }
.part :global(.cream) { fill: #fff6dc; }
.part :global(.gold) { fill: #ffd04d; }
.part :global(.ink) { fill: var(--ink); stroke: none; }
.part :global(.glint) { fill: white; stroke: none; }
.part :global(.cheek) { fill: #ff5d7d; opacity: 0.4; stroke: none; }
.part :global(.line) { fill: none; }
.part :global(.tinted) { stroke: var(--tint); }
.part :global(.thin) { stroke-width: 2; }
.part :global(.bare) { stroke: none; }

/* A lively creature breathes, blinks and wags, and its new parts pop in one after another. */
.lively .part { animation: pop 0.55s var(--bounce) var(--delay) backwards, var(--idle); }
.lively .part-head { --delay: 0s; --idle: nod 3.1s ease-in-out infinite alternate; }
.lively .part-body { --delay: 0.1s; --idle: breathe 1.9s ease-in-out infinite alternate; }
.lively .part-legs { --delay: 0.2s; --idle: none; }
.lively .part-tail { --delay: 0.3s; --idle: wag 1.3s ease-in-out infinite alternate; }
.lively :global(.eye) { animation: blink 4.7s infinite; }

@keyframes nod { from { rotate: -4deg; } to { rotate: 4deg; } }
@keyframes breathe { to { translate: 0 2px; } }
@keyframes wag { from { rotate: -5deg; } to { rotate: 7deg; } }
@keyframes blink { 0%, 94%, 100% { scale: 1 1; } 97% { scale: 1 0.1; } }
