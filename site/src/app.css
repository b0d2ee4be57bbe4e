.app {
  max-width: 90rem;
  margin-inline: auto;
  padding: 0 1rem var(--page-foot);
}

header {
  display: flex;
  flex-wrap: wrap;
  align-items: center;
  gap: 0.4rem 0.6rem;
  min-height: var(--header-height);
  padding-block: 0.4rem;
}

h1 {
  display: flex;
  flex: 1;
  align-items: center;
  gap: 0.5rem;
  font-size: clamp(1.15rem, 2.4vw, 1.6rem);
}

.help { width: 2.75rem; padding: 0; border-radius: 50%; font-size: 1.3rem; }
.mascot { flex: none; width: 2.2em; }

header :global([role="tablist"]) {
  gap: 0.2rem;
  padding: 0.2rem;
  border: var(--outline);
  border-radius: 1rem;
  background: var(--paper);
  box-shadow: none;
}

header :global([role="tab"]) {
  height: 2.4rem;
  margin: 0;
  padding: 0 0.9rem;
  border: 0;
  border-radius: 0.7rem;
  box-shadow: none;
  color: var(--ink);
  font-size: 1rem;
  font-weight: 700;
}

header :global([role="tab"][aria-selected="true"]) { background: var(--ink); color: white; }
main :global([role="tabpanel"]) { margin: 0; padding: 0; }
.unreadable { margin-bottom: 0.8rem; background: var(--sun); font-weight: 700; }

.meadow {
  display: grid;
  grid-template-columns: minmax(0, 1fr) 25rem;
  gap: 1rem;
  min-height: var(--meadow-height);
}

@variant compact {
  .meadow { grid-template-columns: minmax(0, 1fr) 24rem; }
}

@variant tight-header {
  header :global([role="tab"]) { padding: 0 0.6rem; }
}

/* The meadow's padding is room for its strip of buttons, which is fixed here. */
@variant stacked {
  .app { padding-inline: 0.5rem; }
  .meadow { grid-template-columns: minmax(0, 1fr); gap: 0.6rem; min-height: 0; padding-bottom: 4rem; }
  header :global([role="tablist"]) { order: 1; width: 100%; }
  header :global([role="tab"]) { flex: auto; gap: 0.25rem; padding: 0 0.3rem; }
  .help { width: 2.3rem; min-height: 2.3rem; }
}

@variant small-phone {
  header :global([role="tablist"]) { gap: 0; }
  header :global([role="tab"]) { padding: 0 0.1rem; }
  header :global([role="tab"] svg) { display: none; }
}

@variant tight-header-text {
  h1 { font-size: 1.15rem; }
}

@variant stacked-text {
  h1, .help { font-size: 1.1rem; }
  header :global([role="tab"]) { font-size: 0.9rem; }
}
