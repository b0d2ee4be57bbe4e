/* Every layout of the page is named here. The other sheets use the names, as in
   `@variant stacked { … }`, and have no window sizes of their own.

   A window has one of four layouts. These widths are in pixels, at the usual font size.

     wide     over 1100     The dinners are beside the meadow. A sheet's plain rules are for this.
     snug     861 to 1100   They're still beside it, so the meadow is as narrow as a phone's.
     tablet   601 to 860    They're below it, and the buttons are fixed at the window's foot.
     phone    up to 600     The same, with a smaller bubble, sun and buttons.

   So a snug window, say, gets a sheet's plain rules, and then `compact`, `narrow-meadow` and
   `snug`. Each sheet has its blocks from the widest to the narrowest, and those for text last. */

/* Tailwind is only here to put these queries in place of their names, as the page is built. */
@theme { --*: initial; }

/* Queries that arrange the page are in em, so that larger text gets a narrower window's layout. */

/* Snug, tablet and phone. */
@custom-variant compact (@media (width <= 68.75em));

/* Tablet and phone. src/views/layouts.stet has this one too, and a test keeps the two alike. */
@custom-variant stacked (@media (width <= 53.75em));

/* Snug and phone. */
@custom-variant narrow-meadow { @media (width <= 37.5em), (53.75em < width <= 68.75em) { @slot; } }

@custom-variant snug (@media (53.75em < width <= 68.75em));
@custom-variant phone (@media (width <= 37.5em));

/* The rest adjust one of the four, where something wouldn't fit. */

/* From 1248 wide and under 768 high: too short for two rows of pets, but wide enough for one. */
@custom-variant short-laptop (@media (width >= 78em) and (height < 48em));

/* Up to 1160: the meadow's four buttons need less padding to stay in one row. */
@custom-variant tight-strip (@media (width <= 72.5em));

/* 861 to 1024: so do the tabs, to share a row with the title. */
@custom-variant tight-header (@media (53.75em < width <= 64em));

/* 480 to 860, and wider than it's high: the map has the stone's sums beside it. */
@custom-variant sideways (@media (30em <= width <= 53.75em) and (orientation: landscape));

/* Up to 700: the nursery has three cards to a row, and not six. */
@custom-variant narrow-nursery (@media (width <= 43.75em));

/* Under 360, and under 320, which a phone only is with larger text: fewer things side by side. */
@custom-variant small-phone (@media (width < 22.5em));
@custom-variant tiny-phone (@media (width < 20em));

/* Queries that size text are in px, so that it always grows with the browser's setting. In em, a
   larger setting would bring a narrower layout's smaller text. At the usual font size, each of
   these ends where its namesake does. */
@custom-variant compact-text (@media (width <= 1100px));
@custom-variant stacked-text (@media (width <= 860px));
@custom-variant narrow-meadow-text { @media (width <= 600px), (860px < width <= 1100px) { @slot; } }
@custom-variant snug-text (@media (860px < width <= 1100px));
@custom-variant phone-text (@media (width <= 600px));
@custom-variant tight-header-text (@media (width <= 1024px));
@custom-variant narrow-nursery-text (@media (width <= 700px));

/* The heights that more than one sheet depends on. They're those of the wide layout. */
:root {
  --header-height: 4.2rem;
  --page-foot: 1rem;
  --sky-height: 12.5rem;

  /* The window's height that's left for a screen. The 0.1rem is spare, to keep a scrollbar away. */
  --screen-height: calc(100dvh - var(--header-height) - var(--page-foot) - 0.1rem);

  /* The meadow fills that, but stops growing in a very tall window. */
  --meadow-height: min(var(--screen-height), 58rem);

  /* This one is measured, so change it along with toolbar.css. It's a button (2.75rem), the strip's
     padding (1.2rem), and the outlines of the strip and the meadow (about 0.45rem). */
  --strip-height: 4.4rem;
}
