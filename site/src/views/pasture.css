.pasture {
  position: relative;
  display: flex;
  flex-direction: column;
  min-width: 0;
  overflow: clip;
  border: var(--outline);
  border-radius: 1.4rem;
  background: var(--grass) url(./tufts.svg) 0 0 / 15rem;
}

/* This fills the window down to the buttons. If the dinners are taller, the spare grass is below it. */
.field {
  display: flex;
  flex-direction: column;
  min-height: calc(min(100dvh - 5.3rem, 58rem) - 4.4rem);
}

.sky {
  --sun-size: 5.2rem;
  position: relative;
  display: flex;
  align-items: flex-start;
  justify-content: space-between;
  gap: 1rem;
  min-height: 12.5rem;
  padding: 0.8rem 1rem 1.2rem;
  background: linear-gradient(#a9defc, #e6f7ff);
}

.scenery {
  position: absolute;
  inset: 0 0 -1px;
  width: 100%;
  height: calc(100% + 1px);
}

.sun {
  position: relative;
  display: grid;
  flex: none;
  place-content: center;
  width: var(--sun-size);
  aspect-ratio: 1;
  margin-left: auto;
  border-radius: 50%;
  background: var(--sun);
  box-shadow: 0 0 0 0.45rem #ffe58a99, 0 0 0 0.9rem #fff3c466;
  font-weight: 700;
  line-height: 1.1;
  text-align: center;
}

.sun span { animation: rise 0.5s ease-out; }
.sun b { display: block; font-size: 1.7rem; }

.free-hammocks {
  position: relative;
  display: flex;
  align-items: center;
  align-self: flex-end;
  gap: 0.3rem;
  min-height: 1.7rem;
  margin: -1rem 0.7rem -0.5rem;
  padding-inline: 0.6rem;
  border-radius: 0.8rem;
  background: #fffdf7d8;
  font-size: 0.85rem;
  font-weight: 700;
}

.welcome {
  align-self: center;
  max-width: 36rem;
  margin: 0.7rem 0.7rem 0;
  padding: 0.5rem 1rem;
  border-radius: 1rem;
  background: #fffdf7d8;
  line-height: 1.35;
  text-align: center;
}

/* The room is the height that's left for pets, below the sky and above the buttons. */
.pets {
  --room: calc(100dvh - 24rem);
  --picture: clamp(5rem, var(--room) / 2 - 5rem, 13rem);
  display: flex;
  flex: 1;
  flex-wrap: wrap;
  place-content: center;
  gap: 0.2rem 0;
  margin: 0;
  padding: 0 0.5rem;
  list-style: none;
}

.welcome + .pets { --room: calc(100dvh - 27.5rem); }
.few { --picture: clamp(7rem, var(--room) - 4.5rem, 14rem); }

li {
  width: 33.3%;
  margin: 0;
  text-align: center;
  animation: pop 0.5s var(--bounce);
}

.pet {
  display: inline-grid;
  grid-template-columns: minmax(0, 1fr);
  justify-items: center;
  max-width: 100%;
  padding: 0;
  border-radius: 1rem;
  background: none;
}

.spot {
  position: relative;
  width: calc(var(--picture) * 1.1);
  max-width: 100%;
}

/* The pet's shadow on the grass turns into a patch of light when it's chosen. */
.spot::before {
  content: "";
  position: absolute;
  inset: auto 8% -3% 10%;
  height: 15%;
  border-radius: 50%;
  background: #2f7a2a26;
}

[aria-pressed="true"] .spot::before {
  inset-inline: 0;
  background: #fffbd9;
  box-shadow: 0 0 1rem #fffbd9;
}

.picture {
  position: relative;
  display: block;
  width: 100%;
  transition: scale 0.2s var(--bounce);
}

.pet:hover .picture { scale: 1.05; }

.bed { position: absolute; bottom: 0; left: 3%; width: 94%; animation: rise 0.3s ease-out; }
.resting .picture { transform: translateY(-4%) scale(0.82); }

.bowl {
  position: absolute;
  bottom: 3%;
  left: -2%;
  width: 21%;
  animation: pop 0.4s var(--bounce);
}

.bowl :global(svg) { display: block; width: 100%; height: auto; }

.bowl::after {
  content: "";
  position: absolute;
  inset: 76% -10% -14%;
  border: 2px solid var(--ink);
  border-radius: 0.15rem 0.15rem 2rem 2rem;
  background: white;
}

.tag {
  position: relative;
  display: flex;
  flex-wrap: wrap;
  align-items: center;
  justify-content: center;
  gap: 0 0.4rem;
  margin-top: 0.35rem;
  padding: 0.2rem 0.6rem;
  border: 2px solid transparent;
  border-radius: 0.8rem;
  background: #ffffffb0;
  font-size: 1.05rem;
}

[aria-pressed="true"] .tag { border-color: var(--ink); background: white; }

.last-night {
  display: grid;
  align-content: start;
  min-height: 2.4em;
  margin-top: 0.15rem;
  font-size: 0.85rem;
  font-weight: 600;
  line-height: 1.2;
  animation: rise 0.5s ease-out;
}

.last-night span { justify-self: center; padding-inline: 0.3rem; background: var(--grass); }

/* Night lifts from the meadow as each day begins. */
.night {
  position: absolute;
  inset: 0;
  background: linear-gradient(#241a5e, #241a5e40 70%, transparent);
  opacity: 0;
  pointer-events: none;
  animation: dawn 0.8s ease-out;
}

@keyframes dawn { from { opacity: 0.45; } }

/* If the window is too short for the meadow, the pets scroll behind this strip. */
footer {
  position: sticky;
  bottom: 0;
  display: flex;
  gap: 0.6rem;
  margin-top: auto;
  padding: 0.5rem 1rem 0.7rem;
  border-top: var(--outline);
  background: var(--paper);
}

.next-day { margin-left: auto; padding-inline: 1.5rem; font-size: 1.2rem; }

@variant short-laptop {
  .pets:not(.few) { --picture: clamp(7rem, var(--room) - 7rem, 13rem); }
  .pets:not(.few) li { flex: 1; width: 0; }
  .pets:not(.few) .tag { flex-direction: column; line-height: 1.25; }
  .last-night { gap: 0.15rem; }
}

@variant tight-strip {
  footer { gap: 0.4rem; padding-inline: 0.6rem; }
  footer .toy { padding-inline: 0.55rem; }
}

@variant compact {
  .sky { --sun-size: 4rem; padding-right: 0.7rem; }
}

/* The dinners are below the meadow here, so the buttons stay at the foot of the window. */
@variant stacked {
  .field { min-height: 0; }
  .pets { --picture: 9rem; padding: 0.4rem 0.3rem; }
  footer { position: fixed; inset: auto 0 0; z-index: 1; }
}

@variant narrow-meadow {
  .sky { min-height: 0; padding: 0.5rem 0.5rem 1rem; }
  .sun { position: absolute; top: 0.4rem; left: 0.4rem; box-shadow: none; }
  .free-hammocks { margin: -0.6rem 0.5rem -0.4rem; }
  .last-night span { padding-inline: 0.15rem; }
  footer .toy { flex: auto; padding-inline: 0.3rem; line-height: 1.1; white-space: normal; }
  footer .toy :global(svg) { display: none; }
  footer .next-day { margin: 0; }
}

/* Six pets fit above the buttons in a window that's 700 high, unless the visitor has a lot to say. */
@variant snug {
  .welcome { margin-top: 0.6rem; padding-block: 0.2rem; }
  .pets { --picture: clamp(5rem, 50dvh - 16.5rem, 9rem); padding: 0.4rem 0.3rem 0; }
  .few { --picture: 13vw; }
  .tag { column-gap: 0.25rem; padding-inline: 0.25rem; }
  footer { padding-block: 0.35rem 0.6rem; }
}

@variant phone {
  .tag { flex-direction: column; padding-inline: 0.4rem; line-height: 1.25; }
  .last-night { gap: 0.3rem; }
  .last-night span { max-width: 7rem; }
}

@variant tiny-phone {
  li { width: 50%; }
}

@variant compact-text {
  .sun { font-size: 0.8rem; }
  .sun b { font-size: 1.3rem; }
  footer .toy { font-size: 0.85rem; }
}

@variant narrow-meadow-text {
  .sky { --sun-size: 3rem; }
  .sun { font-size: 0.65rem; }
  .sun b, footer .next-day { font-size: 1rem; }
  .welcome { font-size: 0.85rem; }
  footer .toy:not(.next-day) { font-size: 0.78rem; }
}

/* At the usual font size, a sum just fits on one line. */
@variant snug-text {
  .tag { font-size: 0.85rem; }
  .last-night { font-size: min(1.27vw + 0.85 * (1rem - 16px), 0.85rem); }
}

@variant phone-text {
  .tag { font-size: 0.95rem; }
  .last-night { font-size: 0.74rem; }
}
