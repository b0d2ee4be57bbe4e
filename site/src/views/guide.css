.guide {
  display: grid;
  grid-template-columns: 21rem minmax(0, 1fr);
  gap: 1rem;
}

.specimen {
  align-content: center;
  justify-items: center;
  background: linear-gradient(var(--sky), var(--paper) 70%);
  text-align: center;
}

.specimen p { min-height: 3em; }
.picture { width: min(100%, 18rem); }
.number { font-size: 2.4rem; }
.future { grid-column: 1 / -1; }

.earns {
  display: flex;
  flex-wrap: wrap;
  align-items: start;
  justify-content: center;
  gap: 0.3rem;
  min-height: 1.7rem;
  margin: 0;
  padding: 0;
}

.earns li {
  display: flex;
  align-items: center;
  gap: 0.2rem;
  margin: 0;
  padding: 0.15rem 0.6rem;
  border-radius: 1rem;
  background: var(--sun);
  font-size: 0.85rem;
  font-weight: 700;
}

.choices {
  display: grid;
  grid-template-columns: 3rem repeat(10, minmax(0, 1fr));
  align-items: center;
  gap: 0.3rem;
}

h3 {
  font-size: 0.95rem;
  text-transform: capitalize;
}

button {
  display: grid;
  justify-items: center;
  padding: 0.2rem 0.25rem 0;
  border: 2px solid transparent;
  border-radius: 0.8rem;
  background: var(--sand);
  font-weight: 800;
}

button :global(svg) { width: 100%; max-width: 3.6rem; height: auto; }
button:hover { border-color: var(--deep); }

button[aria-pressed="true"] {
  border-color: var(--ink);
  background: color-mix(in srgb, var(--tint) 45%, white);
}

@variant stacked {
  .guide { grid-template-columns: minmax(0, 1fr); }

  /* The creature stays in sight while its parts are scrolled through. */
  .specimen {
    position: sticky;
    top: 0.3rem;
    z-index: 1;
    grid-template-columns: auto 1fr;
    gap: 0.2rem 0.6rem;
    padding: 0.5rem;
  }

  .specimen p { line-height: 1.25; }
  .picture { grid-row: span 3; align-self: center; width: 8rem; }
  .choices { grid-template-columns: repeat(5, minmax(0, 1fr)); }
  h3 { grid-column: 1 / -1; }
}

@variant tiny-phone {
  .picture { width: 4.5rem; }
}

@variant stacked-text {
  .specimen p { font-size: 0.8rem; }
  .number { font-size: 1.6rem; }
}
