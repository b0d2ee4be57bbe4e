/* A picture gets its row's share of the room (see pasture.css), less about 5rem for the name and the
   sum beneath it. Four to six pets stand in two rows, and fewer in one. */
.pets {
  --picture: clamp(5rem, var(--room) / 2 - 5rem, 13rem);
  display: flex;
  flex: 1;
  flex-wrap: wrap;
  place-content: center;
  gap: 0.2rem 0;
  margin: 0;
  padding: 0 0.5rem;
  list-style: none;
}

.few { --picture: clamp(7rem, var(--room) - 4.5rem, 14rem); }

li {
  width: 33.3%;
  margin: 0;
  text-align: center;
  animation: pop 0.5s var(--bounce);
}

.pet {
  display: inline-grid;
  grid-template-columns: minmax(0, 1fr);
  justify-items: center;
  max-width: 100%;
  padding: 0;
  border-radius: 1rem;
  background: none;
}

.spot {
  position: relative;
  width: calc(var(--picture) * 1.1);
  max-width: 100%;
}

/* The pet's shadow on the grass turns into a patch of light when it's chosen. */
.spot::before {
  content: "";
  position: absolute;
  inset: auto 8% -3% 10%;
  height: 15%;
  border-radius: 50%;
  background: #2f7a2a26;
}

[aria-pressed="true"] .spot::before {
  inset-inline: 0;
  background: #fffbd9;
  box-shadow: 0 0 1rem #fffbd9;
}

.picture {
  position: relative;
  display: block;
  width: 100%;
  transition: scale 0.2s var(--bounce);
}

.pet:hover .picture { scale: 1.05; }

.bed { position: absolute; bottom: 0; left: 3%; width: 94%; animation: rise 0.3s ease-out; }
.resting .picture { transform: translateY(-4%) scale(0.82); }

.bowl {
  position: absolute;
  bottom: 3%;
  left: -2%;
  width: 21%;
  animation: pop 0.4s var(--bounce);
}

.bowl :global(svg) { display: block; width: 100%; height: auto; }

.bowl::after {
  content: "";
  position: absolute;
  inset: 76% -10% -14%;
  border: 2px solid var(--ink);
  border-radius: 0.15rem 0.15rem 2rem 2rem;
  background: white;
}

.tag {
  position: relative;
  display: flex;
  flex-wrap: wrap;
  align-items: center;
  justify-content: center;
  gap: 0 0.4rem;
  margin-top: 0.35rem;
  padding: 0.2rem 0.6rem;
  border: 2px solid transparent;
  border-radius: 0.8rem;
  background: #ffffffb0;
  font-size: 1.05rem;
}

[aria-pressed="true"] .tag { border-color: var(--ink); background: white; }

.last-night {
  display: grid;
  align-content: start;
  min-height: 2.4em;
  margin-top: 0.15rem;
  font-size: 0.85rem;
  font-weight: 600;
  line-height: 1.2;
  animation: rise 0.5s ease-out;
}

.last-night span { justify-self: center; padding-inline: 0.3rem; background: var(--grass); }

/* In one row of six, the name is above the number and sums may wrap, so they get 7rem. */
@variant short-laptop {
  .pets:not(.few) { --picture: clamp(7rem, var(--room) - 7rem, 13rem); }
  .pets:not(.few) li { flex: 1; width: 0; }
  .pets:not(.few) .tag { flex-direction: column; line-height: 1.25; }
  .last-night { gap: 0.15rem; }
}

/* Six pets fit above the buttons in a window that's 700 high, unless the visitor has a lot to say. */
@variant snug {
  .pets { --picture: clamp(5rem, var(--usual-room) / 2 - 4.5rem, 9rem); padding: 0.4rem 0.3rem 0; }
  .few { --picture: 13vw; }
  .tag { column-gap: 0.25rem; padding-inline: 0.25rem; }
  .last-night span { padding-inline: 0.15rem; }
}

/* The page scrolls here, so the window's height doesn't matter. */
@variant stacked {
  .pets { --picture: 9rem; padding: 0.4rem 0.3rem; }
}

@variant phone {
  .tag { flex-direction: column; padding-inline: 0.4rem; line-height: 1.25; }
  .last-night { gap: 0.3rem; }
  .last-night span { max-width: 7rem; padding-inline: 0.15rem; }
}

@variant tiny-phone {
  li { width: 50%; }
}

/* At the usual font size, a sum just fits on one line. */
@variant snug-text {
  .tag { font-size: 0.85rem; }
  .last-night { font-size: min(1.27vw + 0.85 * (1rem - 16px), 0.85rem); }
}

@variant phone-text {
  .tag { font-size: 0.95rem; }
  .last-night { font-size: 0.74rem; }
}
