.app {
  max-width: 90rem;
  margin-inline: auto;
  padding: 0 1rem 1rem;
}

header {
  display: flex;
  flex-wrap: wrap;
  align-items: center;
  justify-content: space-between;
  gap: 0.4rem 1rem;
  min-height: 4.2rem;
  padding-block: 0.4rem;
}

h1 {
  display: flex;
  align-items: center;
  gap: 0.5rem;
  font-size: clamp(1.15rem, 2.4vw, 1.6rem);
}

.mascot { flex: none; width: 2.2em; }

header :global([role="tablist"]) {
  gap: 0.2rem;
  padding: 0.2rem;
  border: var(--outline);
  border-radius: 1rem;
  background: var(--paper);
  box-shadow: none;
}

header :global([role="tab"]) {
  height: 2.4rem;
  margin: 0;
  padding: 0 0.9rem;
  border: 0;
  border-radius: 0.7rem;
  box-shadow: none;
  color: var(--ink);
  font-size: 1rem;
  font-weight: 700;
}

header :global([role="tab"][aria-selected="true"]) { background: var(--ink); color: white; }
main :global([role="tabpanel"]) { margin: 0; padding: 0; }

.meadow {
  display: grid;
  grid-template-columns: minmax(0, 1fr) 25rem;
  gap: 1rem;
  min-height: min(100dvh - 5.3rem, 58rem);
}
