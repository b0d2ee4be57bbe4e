.guest {
  overflow: visible;
  stroke: var(--ink);
  stroke-width: 2.5;
  stroke-linecap: round;
  stroke-linejoin: round;
}

.line { fill: none; }
.arm { transform-origin: 55px 86px; animation: wave 0.5s ease-in-out 6 alternate; }

@keyframes wave { to { rotate: 14deg; } }
