header { display: flex; flex-wrap: wrap; align-items: center; justify-content: space-between; }
.reminder { font-size: 0.9rem; }
h3 { font-size: 1.05rem; }

.cards {
  display: grid;
  grid-template-columns: repeat(6, minmax(0, 1fr));
  gap: 0.6rem;
  width: 100%;
}

button {
  display: grid;
  align-content: start;
  justify-items: center;
  gap: 0.25rem;
  padding: 0.5rem 0.3rem;
  border: 2.5px solid transparent;
  border-radius: 1rem;
  background: var(--sand);
  font-size: 1.05rem;
  text-align: center;
}

button > :global(svg) { width: 100%; max-width: 7.5rem; height: auto; }
button:hover { border-color: #c99a64; }
button[aria-pressed="true"] { border-color: var(--ink); background: #ffeaa0; }
small { color: inherit; font-size: 0.76rem; line-height: 1.25; }

.cradle {
  display: grid;
  align-content: center;
  gap: 0.6rem;
  min-height: 14rem;
  padding: 0.6rem;
  border-radius: 1.2rem;
  background: #ffe6f1;
  text-align: center;
}

.babies button { background: white; animation: pop 0.3s ease-out; }

@variant narrow-nursery {
  .cards { grid-template-columns: repeat(3, minmax(0, 1fr)); gap: 0.4rem; }
  button > :global(svg) { max-width: 4.6rem; }
}

@variant small-phone {
  .cards { grid-template-columns: repeat(2, minmax(0, 1fr)); }
}

@variant narrow-nursery-text {
  button { font-size: 0.95rem; }
}
