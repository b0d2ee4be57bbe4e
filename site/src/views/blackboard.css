.blackboard {
  container-type: inline-size;
  display: grid;
  grid-template-columns: minmax(0, 1fr) auto;
  align-items: center;
  gap: 0.3rem 0.6rem;
  flex: 1;
  min-height: 12rem;
  max-height: 19rem;
  padding: 0.7rem 1rem 0.9rem;
  border: 5px solid #c99a64;
  border-radius: 1rem;
  background: #2c4a47;
  color: #f6fbef;
}

.chalk {
  display: flex;
  flex-wrap: wrap;
  justify-content: center;
  gap: 0.25rem 0.9rem;
}

/* A birthday's two shuffles run across the whole board, above its sum and a shorter card. */
.birthday { --card-picture: 4.4rem; align-content: space-evenly; }
.birthday .chalk { display: contents; }
.birthday .shuffle { grid-column: 1 / -1; }
.birthday .column { justify-self: center; font-size: min(2rem, 10cqw); }

.chalk > * { animation: rise 0.3s ease-out backwards; }
.chalk > :nth-child(2) { animation-delay: 0.12s; }
.chalk > :nth-child(3) { animation-delay: 0.24s; }

.shuffle {
  display: flex;
  align-items: center;
  justify-content: space-between;
  gap: 0.25rem;
  width: 100%;
  font-size: min(1.4rem, 6.6cqw);
}

.shuffle > span {
  flex: 1;
  font-size: 0.85rem;
  line-height: 1.1;
  text-align: center;
}

.shuffle.alone { flex-direction: column; font-size: 1.6rem; }
.shuffle.alone > span { font-size: 1rem; line-height: 1.6; }
.shuffle.alone > span::before { content: "↓ " / ""; }

.column {
  font-family: var(--font-mono, ui-monospace, monospace);
  font-size: 1.75rem;
  font-weight: 700;
  letter-spacing: 0.08em;
  line-height: 1.2;
  text-align: right;
}

.chalk:has(.note) .column { font-size: 1.25rem; letter-spacing: 0; }

.bottom {
  display: flex;
  justify-content: space-between;
  gap: 0.3em;
  border-bottom: 2.5px solid;
}

.answer { color: var(--sun); }
.column small { display: block; font-size: 0.9rem; letter-spacing: 0; }
.resting { font-size: 1.2rem; font-weight: 700; text-align: center; text-wrap: balance; }
.note { width: 100%; margin-top: 0.3rem; font-size: 0.8rem; text-align: center; }

/* There's no room for anything beside two sums here. */
@variant small-phone {
  .blackboard:not(.birthday) { grid-template-columns: minmax(0, 1fr); justify-items: center; max-height: none; }
}
