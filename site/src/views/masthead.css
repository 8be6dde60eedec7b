header {
  position: relative;
  display: flex;
  flex-wrap: wrap;
  align-items: center;
  justify-content: space-between;
  gap: 0.5rem;
  padding: 2.2rem var(--margin) 0;
}

/* This is the scalloped edge of the stall's awning. */
header::before {
  content: "";
  position: absolute;
  inset: 0 0 auto;
  height: 1.6rem;
  background: repeating-linear-gradient(90deg, var(--tomato) 0 3rem, var(--egg) 3rem 6rem);
  mask: radial-gradient(1.55rem 1.2rem at 50% 0.35rem, black 96%, transparent) 0 0 / 3rem 100%;
}

h1 {
  margin: 0;
  padding: 0.4rem 0.9rem;
  border: 3px solid var(--paper);
  border-radius: 0.4rem;
  rotate: -1.2deg;
  background: var(--leaf);
  box-shadow: 0 4px 0 #0006;
  color: var(--paper);
  font-size: clamp(1rem, 2.2vw, 1.45rem);
}

h1 b {
  padding-inline: 0.4em;
  border-radius: 0.6em;
  background: var(--egg);
  color: var(--ink);
}

/* The star's place is kept when it goes, so that a hint can't make the header wrap another way. */
.tonight {
  display: grid;
  grid-template-columns: auto 1em;
  align-items: center;
  gap: 0.25rem;
  margin-inline: auto 0.4rem;
}

.takings { color: var(--egg); font: 700 1rem var(--font-heading); }
.controls { display: flex; flex-wrap: wrap; align-items: center; justify-content: center; gap: 0.4rem; }
.controls button { border: 1px solid #fff4; background: #2a2350; color: var(--paper); }
.controls button:hover { background: #453a7a; }

@media (width < 44rem) {
  header { gap: 0.3rem 0.2rem; padding-top: 1.1rem; }
  header::before { top: -0.7rem; }
  h1 { padding: 0.2rem 0.4rem; border-width: 2px; font-size: 0.9rem; }
  .tonight { margin-right: 0; }
  .takings { font-size: 0.85rem; }
  .controls { width: 100%; }
  .controls button:not(.icon) { flex: auto; padding-inline: 0.4rem; font-size: 0.8rem; }
}
