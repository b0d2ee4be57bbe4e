.sky {
  --sun-size: 5.2rem;
  position: relative;
  display: flex;
  align-items: flex-start;
  justify-content: space-between;
  gap: 1rem;
  min-height: var(--sky-height);
  padding: 0.8rem 1rem 1.2rem;
  background: linear-gradient(#a9defc, #e6f7ff);
}

.scenery {
  position: absolute;
  inset: 0 0 -1px;
  width: 100%;
  height: calc(100% + 1px);
}

.sun {
  position: relative;
  display: grid;
  flex: none;
  place-content: center;
  width: var(--sun-size);
  aspect-ratio: 1;
  margin-left: auto;
  border-radius: 50%;
  background: var(--sun);
  box-shadow: 0 0 0 0.45rem #ffe58a99, 0 0 0 0.9rem #fff3c466;
  font-weight: 700;
  line-height: 1.1;
  text-align: center;
}

.sun span { animation: rise 0.5s ease-out; }
.sun b { display: block; font-size: 1.7rem; }

@variant compact {
  .sky { --sun-size: 4rem; padding-right: 0.7rem; }
}

/* The sun moves above the visitor, to leave the width for the bubble. */
@variant narrow-meadow {
  .sky { min-height: 0; padding: 0.5rem 0.5rem 1rem; }
  .sun { position: absolute; top: 0.4rem; left: 0.4rem; box-shadow: none; }
}

@variant compact-text {
  .sun { font-size: 0.8rem; }
  .sun b { font-size: 1.3rem; }
}

@variant narrow-meadow-text {
  .sky { --sun-size: 3rem; }
  .sun { font-size: 0.65rem; }
  .sun b { font-size: 1rem; }
}
