/* Sizes here are shares of the frame's width, so the stones keep their places on the picture. */
.hillside {
  position: relative;
  width: 100cqw;
  background: var(--sky);
}

.hillside > svg { display: block; width: 100%; height: auto; }
text { fill: #2f6b3a80; font-size: 34px; font-weight: 800; text-anchor: middle; }
.pond { fill: #a9defc; stroke: #e6f7ff; stroke-width: 7; }
.cloud { fill: white; opacity: 0.85; }

.trail { fill: none; stroke: #b98d5a; stroke-width: 6; stroke-linecap: round; }
.trail.lit { stroke: #6b46d9; stroke-dasharray: 1 11; stroke-width: 8; animation: march 0.7s linear infinite; }

.place {
  position: absolute;
  display: grid;
  justify-items: center;
  translate: -50% -50%;
}

.unknown {
  display: grid;
  place-content: center;
  width: 4.4cqw;
  height: 3.4cqw;
  border-radius: 50%;
  background: #ffffff70;
  color: #2f6b3a80;
  font-size: 1.8cqw;
  font-weight: 800;
}

.stone {
  display: grid;
  justify-items: center;
  gap: 0;
  width: 6.4cqw;
  min-width: 0;
  min-height: 0;
  padding: 0.2cqw 0.4cqw;
  border: 0.2cqw solid var(--ink);
  border-radius: 1.6cqw;
  background: var(--paper);
  font-size: 1.8cqw;
  line-height: 1.2;
  transition: scale 0.2s var(--bounce);
}

.stone > :global(svg) { width: 100%; height: auto; }
.stone:hover { scale: 1.1; }
.stone[aria-pressed="true"] { background: #ffeaa0; box-shadow: 0 0 0 0.4cqw #6b46d9; }
.settled { width: 9cqw; font-size: 2.2cqw; }

.flag {
  position: absolute;
  top: -1.6cqw;
  padding: 0 0.7cqw;
  border-radius: 1cqw;
  background: var(--ink);
  color: white;
  font-size: 1.5cqw;
  font-weight: 700;
  white-space: nowrap;
  pointer-events: none;
}

@keyframes march { to { stroke-dashoffset: -12; } }
