.story {
  display: grid;
  grid-template-columns: repeat(auto-fill, minmax(8.2rem, 1fr));
  gap: 0.9rem;
  margin: 0;
  padding: 0;
  list-style: none;
}

li {
  position: relative;
  display: grid;
  align-content: start;
  justify-items: center;
  gap: 0.2rem;
  margin: 0;
  padding: 0.6rem 0.3rem;
  border-radius: 1rem;
  background: var(--sand);
  text-align: center;
}

li + li::before {
  content: "→" / "";
  position: absolute;
  top: 2.6rem;
  left: -1.2rem;
  width: 1.5rem;
  border-radius: 50%;
  background: var(--ink);
  color: white;
  line-height: 1.5rem;
}

.picture { width: 6.2rem; }

strong {
  display: flex;
  align-items: center;
  gap: 0.2rem;
  min-height: 22px;
  font-size: 0.8rem;
}

small { font-size: 0.78rem; }
