@import "stet/look";
@import "tailwindcss/theme";
@import "./layouts.css";

@palette { color: #6b46d9; gray: warm }

:root {
  color-scheme: light;
  --ink: #38294f;
  --paper: #fffdf7;
  --sand: #f7eeda;
  --sky: #cdeeff;
  --sun: #ffd54a;
  --grass: #c4eba4;
  --bounce: cubic-bezier(0.3, 1.5, 0.6, 1);
  --outline: 2.5px solid var(--ink);
  --radius: 0.9rem;
  --font-sans: ui-rounded, "SF Pro Rounded", "Nunito", "Trebuchet MS", system-ui, sans-serif;
  --font-heading: var(--font-sans);
}

body {
  min-height: 100dvh;
  background: #fdf1d6 radial-gradient(#f3dfb2 1.5px, transparent 2px) 0 0 / 22px 22px;
  color: var(--ink);
  font-size: 1rem;
}

h1, h2, h3, p { margin: 0; }
h1, h2, h3 { font-weight: 800; }
h2 { font-size: 1.3rem; }

/* A sheet of paper, which most things are set on. */
.sheet {
  display: grid;
  align-content: start;
  gap: 0.7rem;
  padding: 1rem;
  border: var(--outline);
  border-radius: 1.4rem;
  background: var(--paper);
}

/* Each digit has one color, which its tile and its parts share. */
.digit-0 { --tint: #e4eaf5; --deep: #b4c0d8; }
.digit-1 { --tint: #ff9189; --deep: #ec635f; }
.digit-2 { --tint: #ffb765; --deep: #f08f35; }
.digit-3 { --tint: #6fdcd2; --deep: #30b3ab; }
.digit-4 { --tint: #a3dd68; --deep: #62b548; }
.digit-5 { --tint: #ffe366; --deep: #f5b82e; }
.digit-6 { --tint: #c2a8fa; --deep: #9672e6; }
.digit-7 { --tint: #86c8fb; --deep: #4f9bea; }
.digit-8 { --tint: #ffb0d9; --deep: #f274b3; }
.digit-9 { --tint: #d9ab7e; --deep: #ab7245; }

/* A chunky button that sinks when it's pressed. */
.toy {
  gap: 0.4rem;
  min-height: 2.75rem;
  height: auto;
  padding: 0.3rem 0.9rem;
  border: var(--outline);
  border-radius: 0.9rem;
  background: white;
  box-shadow: 0 3px 0 var(--ink);
  color: var(--ink);
  font-size: 0.95rem;
  font-weight: 700;
  transition: translate 0.08s, box-shadow 0.08s;
}

.toy.go { background: var(--sun); }
.toy.slim { min-height: 2.2rem; padding: 0 0.6rem; font-size: 0.85rem; }
.toy:hover:enabled { filter: brightness(0.97) saturate(1.2); }
.toy:active:enabled { translate: 0 3px; box-shadow: none; }
.toy:disabled { opacity: 0.45; box-shadow: none; }

dialog {
  border: var(--outline);
  border-radius: 1.4rem;
  background: var(--paper);
  color: var(--ink);
}

.toasts { --toasts-inset: 0.5rem auto auto 0.5rem; }
.toast { border: var(--outline); color: var(--ink); font-weight: 700; }
.toast[data-kind="success"] { background: var(--sun); }

@keyframes pop { from { scale: 0; } }
@keyframes rise { from { opacity: 0; translate: 0 0.6rem; } }

@media (prefers-reduced-motion: reduce) {
  *, ::before, ::after { animation: none !important; transition: none !important; }
}
