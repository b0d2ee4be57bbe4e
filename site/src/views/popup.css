.popup { width: 60rem; max-width: calc(100vw - 1rem); padding: 1.1rem; }
.contents { display: grid; grid-template-columns: minmax(0, 1fr); gap: 0.8rem; }

header {
  display: flex;
  align-items: center;
  justify-content: space-between;
  gap: 1rem;
}

h2 { font-size: 1.4rem; font-weight: 800; }
