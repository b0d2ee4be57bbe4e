/* The picture is 1120 by 930, and is no wider than lets its foot show, unless that would be tiny. */
.map {
  display: grid;
  grid-template-columns: minmax(0, max(40rem, (var(--screen-height) - 0.1rem) * 1120 / 930)) minmax(19rem, 1fr);
  align-items: start;
  gap: 1rem;
}

.frame {
  container-type: inline-size;
  overflow: hidden;
  border: var(--outline);
  border-radius: 1.4rem;
}

/* The map doesn't glide to the keyboard's stone, since the window has to scroll to where it ends up. */
.frame:has(:global(.stone:focus-visible)) :global(:is(.zoomable-picture, .zoomable-fit)) { transition: none; }

.about { font-size: 0.88rem; line-height: 1.35; }
h3 { font-size: 1rem; }

.chosen {
  display: flex;
  flex-wrap: wrap;
  align-items: center;
  gap: 0.6rem;
  padding: 0.5rem;
  border-radius: 1rem;
  background: #ffeaa0;
  font-size: 0.85rem;
}

.chosen > :global(svg) { flex: none; width: 6rem; }
.chosen > div { flex: 1; }
.number { margin-bottom: 0.3rem; font-size: 1.5rem; }

ul {
  max-height: 15rem;
  margin: 0;
  padding: 0;
  overflow-y: auto;
  font-size: 0.9rem;
}

li { display: flex; align-items: center; gap: 0.7rem; margin: 0; }
li > :global(svg) { flex: none; width: 4rem; }

/* A zoomed map takes every swipe that starts on it, so it must never be able to fill the window. */
@variant stacked {
  .map { grid-template-columns: minmax(0, 1fr); }
  .frame { justify-self: center; width: min(100%, 70dvh * 1120 / 930); }
}

@variant sideways {
  .map { grid-template-columns: minmax(0, 4fr) minmax(14rem, 3fr); gap: 0.6rem; }
  .frame { width: 100%; }
}
