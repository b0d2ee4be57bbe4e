.album {
  display: grid;
  grid-template-columns: minmax(0, 1fr);
  gap: 1rem;
  max-width: 70rem;
  margin-inline: auto;
}

.tally {
  grid-template-columns: repeat(3, 1fr);
  margin: 0;
  padding-block: 0.7rem;
  text-align: center;
}

dt { font-size: 0.85rem; }
dd { margin: 0; font-size: clamp(0.9rem, 3vw, 1.5rem); font-weight: 800; }
.finished { background: var(--sun); font-size: 1.2rem; font-weight: 800; text-align: center; }

.leaf { border-left-width: 0.9rem; }
.leaf-patterns { background: #f1fbf7; }
.leaf-famous { background: #fff7e3; }
.leaf-escapes { background: #f6f0ff; }

header {
  display: flex;
  flex-wrap: wrap;
  align-items: baseline;
  gap: 0 0.9rem;
}

header strong { margin-left: auto; }

ul {
  display: grid;
  grid-template-columns: repeat(5, minmax(0, 1fr));
  gap: 1.2rem 0.8rem;
  margin: 0;
  padding: 0;
  list-style: none;
}

li {
  display: flex;
  flex-direction: column;
  align-items: center;
  gap: 0.1rem;
  margin: 0;
  text-align: center;
}

.sticker, .gap {
  display: grid;
  place-content: center;
  justify-items: center;
  width: 8.8rem;
  max-width: 100%;
  margin-bottom: 0.4rem;
  aspect-ratio: 1;
  border-radius: 50%;
}

.sticker > :global(svg), .gap > :global(svg) { width: 6.6rem; }

.sticker {
  border: 5px solid white;
  background: repeating-conic-gradient(#fff9 0 15deg, #fffc 0 30deg) var(--tint);
  box-shadow: 0 0 0 1px #38294f22, 0 4px 8px #38294f44;
  rotate: -5deg;
  transition: scale 0.2s var(--bounce);
}

li:nth-child(even) .sticker { rotate: 4deg; }
.sticker:hover { scale: 1.08; }

.gap {
  border: 2.5px dashed #38294f40;
  color: #38294f40;
  font-size: 3rem;
  font-weight: 800;
}

h3 { font-size: 1rem; }
li p { font-size: 0.82rem; line-height: 1.3; }
small { margin-bottom: 0.2rem; font-size: 0.75rem; }

/* The buttons in a row line up, however long the clues are. */
li .toy { margin-top: auto; }

@variant stacked {
  ul { grid-template-columns: repeat(auto-fill, minmax(8.8rem, 1fr)); }
}
