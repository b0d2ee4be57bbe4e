.pasture {
  position: relative;
  display: flex;
  flex-direction: column;
  min-width: 0;
  overflow: clip;
  border: var(--outline);
  border-radius: 1.4rem;
  background: var(--grass) url(./tufts.svg) 0 0 / 15rem;
}

/* This fills the window down to the buttons. If the dinners are taller, the spare grass is below it.

   The room is the height that herd.css fits the pets to. It leaves out the sky, the strip, and a
   spare 1.8rem for the hammocks' count and for a bubble that makes the sky taller. */
.field {
  --usual-room: calc(var(--screen-height) - var(--sky-height) - var(--strip-height) - 1.8rem);
  --room: var(--usual-room);
  display: flex;
  flex-direction: column;
  min-height: calc(var(--meadow-height) - var(--strip-height));
}

/* The welcome's two lines measure 4.4rem. That's these 3.5rem, and half of the spare. */
.field:has(.welcome) { --room: calc(var(--usual-room) - 3.5rem); }

.free-hammocks {
  position: relative;
  display: flex;
  align-items: center;
  align-self: flex-end;
  gap: 0.3rem;
  min-height: 1.7rem;
  margin: -1rem 0.7rem -0.5rem;
  padding-inline: 0.6rem;
  border-radius: 0.8rem;
  background: #fffdf7d8;
  font-size: 0.85rem;
  font-weight: 700;
}

.welcome {
  align-self: center;
  max-width: 36rem;
  margin: 0.7rem 0.7rem 0;
  padding: 0.5rem 1rem;
  border-radius: 1rem;
  background: #fffdf7d8;
  line-height: 1.35;
  text-align: center;
}

/* Night lifts from the meadow as each day begins. */
.night {
  position: absolute;
  inset: 0;
  background: linear-gradient(#241a5e, #241a5e40 70%, transparent);
  opacity: 0;
  pointer-events: none;
  animation: dawn 0.8s ease-out;
}

@keyframes dawn { from { opacity: 0.45; } }

@variant narrow-meadow {
  .free-hammocks { margin: -0.6rem 0.5rem -0.4rem; }
}

@variant snug {
  .welcome { margin-top: 0.6rem; padding-block: 0.2rem; }
}

@variant stacked {
  .field { min-height: 0; }
}

@variant narrow-meadow-text {
  .welcome { font-size: 0.85rem; }
}
