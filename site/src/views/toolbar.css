/* If the window is too short for the meadow, the pets scroll behind this strip. */
footer {
  position: sticky;
  bottom: 0;
  display: flex;
  gap: 0.6rem;
  margin-top: auto;
  padding: 0.5rem 1rem 0.7rem;
  border-top: var(--outline);
  background: var(--paper);
}

.next-day { margin-left: auto; padding-inline: 1.5rem; font-size: 1.2rem; }

@variant tight-strip {
  footer { gap: 0.4rem; padding-inline: 0.6rem; }
  footer .toy { padding-inline: 0.55rem; }
}

/* The buttons lose their icons and share the row, and their words may wrap. */
@variant narrow-meadow {
  footer .toy { flex: auto; padding-inline: 0.3rem; line-height: 1.1; white-space: normal; }
  footer .toy :global(svg) { display: none; }
  footer .next-day { margin: 0; }
}

@variant snug {
  footer { padding-block: 0.35rem 0.6rem; }
}

/* The buttons stay in reach while the dinners are scrolled to. */
@variant stacked {
  footer { position: fixed; inset: auto 0 0; z-index: 1; }
}

@variant compact-text {
  footer .toy { font-size: 0.85rem; }
}

@variant narrow-meadow-text {
  footer .toy { font-size: 0.78rem; }
  footer .next-day { font-size: 1rem; }
}
