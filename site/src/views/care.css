.care { display: flex; flex-direction: column; gap: 0.6rem; }
footer { display: flex; flex-wrap: wrap; gap: 0.6rem; margin-top: auto; }
footer .toy { flex: 1; }

header, .tonight {
  display: flex;
  align-items: center;
  justify-content: space-between;
  gap: 0.5rem;
}

h2 { font-size: 1.5rem; line-height: 1.2; }
hgroup p { margin: 0; font-size: 0.85rem; }
.tonight .toy { flex: none; }
h3 { font-size: 0.95rem; line-height: 1.2; }
h3 span { font-weight: 500; }
.number { font-size: 1.7rem; }

/* The margin keeps these clear of the buttons at the foot of a narrow window. */
#dinners { display: grid; gap: 0.6rem; scroll-margin-bottom: 5rem; }

.menu {
  display: grid;
  grid-template-columns: repeat(2, minmax(0, 1fr));
  gap: 0.45rem;
}

.dish, .mystery {
  position: relative;
  display: flex;
  align-items: center;
  gap: 0.35rem;
  min-height: 3.3rem;
  padding: 0.2rem 0.4rem;
  border: 2px solid transparent;
  border-radius: 0.8rem;
  line-height: 1.2;
  text-align: left;
}

.dish { justify-content: start; background: var(--sand); }
.dish:hover:enabled { border-color: #c99a64; }
.dish[aria-pressed="true"]:enabled { border-color: var(--ink); background: #ffeaa0; }
.dish:disabled { opacity: 0.5; }
.dish strong { display: block; font-size: 0.84rem; }
.dish small { color: inherit; font-size: 0.74rem; }

.left {
  position: absolute;
  top: -0.35rem;
  left: -0.35rem;
  min-width: 1.35rem;
  padding-inline: 0.2rem;
  border-radius: 1rem;
  background: var(--ink);
  color: white;
  font-size: 0.8rem;
  font-weight: 700;
  line-height: 1.35rem;
  text-align: center;
}

.mystery {
  padding-inline: 0.7rem;
  border: 2px dashed #e2d3b3;
  color: #7c6f5a;
  font-size: 0.74rem;
}

.tomorrow {
  display: grid;
  justify-items: center;
  gap: 0.2rem;
  width: 7.6rem;
  margin: 0.2rem 0 0;
  padding: 0.35rem 0.3rem 0.45rem;
  border-radius: 0.5rem;
  background: var(--paper);
  color: var(--ink);
  rotate: 2deg;
}

.tomorrow > :global(svg) { width: var(--card-picture, 100%); }
figcaption { margin: 0; color: inherit; font-size: 0.76rem; font-weight: 700; text-align: center; }

.harvest {
  display: flex;
  align-items: center;
  gap: 0.4rem;
  font-size: 0.8rem;
}

@variant compact {
  .care { padding: 0.7rem; }
  .tomorrow { width: 6.7rem; }
}

@variant tiny-phone {
  header { flex-wrap: wrap; }
  .menu { grid-template-columns: minmax(0, 1fr); }
}

@variant compact-text {
  .tomorrow { font-size: 0.9rem; }
  figcaption { font-size: 0.66rem; }
}
