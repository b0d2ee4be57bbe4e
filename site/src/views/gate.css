.gate {
  position: relative;
  display: flex;
  flex: 1;
  align-items: flex-start;
  align-self: stretch;
  gap: 1rem;
  min-width: 0;
  max-width: 44rem;
  outline: none;
  scroll-margin-top: 10rem; /* Scrolling to the gate shows the tabs above it too. */
}

.portrait {
  flex: none;
  align-self: flex-end;
  width: 6.2rem;
  margin-bottom: -0.7rem;
  animation: arrive 0.6s ease-out;
}

.bubble {
  position: relative;
  display: flex;
  flex: 1;
  align-items: center;
  gap: 0.7rem;
  min-height: 9rem;
  padding: 0.6rem 0.8rem;
  border: var(--outline);
  border-radius: 1.3rem;
  background: white;
  transform-origin: left;
  animation: pop 0.4s ease-out;
}

.bubble::before {
  content: "";
  position: absolute;
  top: 4.6rem;
  left: -0.6rem;
  width: 1rem;
  height: 1rem;
  border: var(--outline);
  border-top: 0;
  border-right: 0;
  background: inherit;
  rotate: 45deg;
}

.delighted { background: #fff6cf; }
.delighted .wanted { animation: hop 0.4s ease-out 8 alternate; }
.wanted { flex: none; width: 7.2rem; }
.words { display: grid; flex: 1; gap: 0.35rem; min-width: 0; }
h2 { font-size: 1.1rem; }
.words p { font-size: 0.92rem; line-height: 1.3; }
.earns { color: #5a35c8; }
.earns :global(svg) { display: inline; margin-right: 0.3em; vertical-align: -0.2em; }

.buttons {
  display: flex;
  flex-wrap: wrap;
  align-items: center;
  gap: 0.45rem;
}

.buttons .go { max-width: 100%; line-height: 1.1; white-space: normal; }

.gift {
  display: flex;
  align-items: center;
  gap: 0.2rem;
  margin-left: auto;
  font-size: 0.85rem;
  font-weight: 700;
}

.nobody {
  padding: 0.7rem 1rem;
  border-radius: 1rem;
  background: #ffffffd0;
}

@keyframes arrive { from { translate: -8rem 0; } }
@keyframes hop { to { translate: 0 -0.6rem; rotate: 3deg; } }

@variant compact {
  .portrait { width: 4.6rem; }
  .wanted { width: 5.4rem; }
}

/* The sun is above the visitor here. */
@variant narrow-meadow {
  .gate { gap: 0.6rem; }
  .portrait { width: 3rem; margin-inline: calc(var(--sun-size) / 2 - 1.5rem); }
  .bubble { display: flow-root; min-height: 0; padding: 0.5rem 0.6rem; }
  .wanted { float: right; width: 4.6rem; }
  .words { display: block; }
  .words p { margin-top: 0.2rem; }
  .buttons { clear: both; padding-top: 0.4rem; }
  .nobody { margin-left: calc(var(--sun-size) + 0.2rem); }
}

@variant narrow-meadow-text {
  h2 { font-size: 0.95rem; }
  .words p { font-size: 0.82rem; }
}
