ul {
  display: grid;
  grid-template-columns: repeat(auto-fit, minmax(min(22rem, 100%), 1fr));
  gap: 0.7rem;
  margin: 0;
  padding: 0;
}

li {
  display: flex;
  align-items: center;
  gap: 0.8rem;
  margin: 0;
  padding: 0.7rem;
  border-radius: 1rem;
  background: var(--sand);
}

li:last-child { grid-column: 1 / -1; }
.picture { flex: none; }
.picture :global(svg) { display: block; width: 4.6rem; height: 4.6rem; }
h3 { font-size: 1.05rem; }
p { font-size: 0.92rem; line-height: 1.35; }
footer { display: flex; align-items: center; justify-content: space-between; }
