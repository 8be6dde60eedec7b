.counter {
  display: grid;
  grid-template: "chapatis middle omelets" / 1fr 25rem 1fr;
  gap: 0.75rem 1.5rem;
  align-items: start;
}

.chapatis { grid-area: chapatis; --rim: #2f6fb5; }
.omelets { grid-area: omelets; --rim: var(--leaf); }
.middle { grid-area: middle; }

h2 {
  margin: 0 0 0.4rem;
  color: var(--paper);
  font-size: 1.15rem;
  text-align: center;
}

h2 small {
  color: #ecd2ac;
  font: italic 0.9rem var(--font-sans);
}

.pile {
  display: flex;
  flex-wrap: wrap;
  gap: 0.5rem;
  place-content: center;
  min-height: clamp(14rem, 100dvh - 27rem, 18.5rem);
  padding: 0.6rem;
  border: 5px solid var(--rim);
  border-radius: 2rem;
  background: color-mix(in srgb, var(--rim) 42%, #14100c);
  box-shadow: inset 0 4px 14px #0008, 0 6px 0 #0005;
}

.chapati, .omelet {
  position: relative;
  display: grid;
  place-content: center;
  width: 4.9rem;
  padding: 0;
  color: var(--ink);
  font: 700 1.05rem var(--font-heading);
  box-shadow: 0 3px 0 #a9722c, 0 6px 8px #0006;
  transition: transform 0.15s, box-shadow 0.15s;
}

.chapati {
  height: 4.6rem;
  border-radius: 50% 48% 51% 47%;
  background: var(--chapati-surface);
}

.omelet {
  height: 3.6rem;
  margin-block: 0.2rem;
  border-radius: var(--omelet-shape);
  background: var(--omelet-surface);
}

button:nth-child(3n) { rotate: 3deg; }
button:nth-child(3n + 1) { rotate: -3deg; }
button:enabled:hover { transform: translateY(-3px); }
button:focus-visible { outline: 3px solid white; outline-offset: 4px; }

button[aria-pressed="true"] {
  box-shadow: 0 0 0 3px var(--tomato), 0 0 0 6px white;
}

button:disabled {
  border: 2px dashed #fff4;
  background: none;
  box-shadow: none;
  color: #fff9;
  text-decoration: line-through;
}

.mark {
  position: absolute;
  top: -0.3em;
  right: -0.1em;
  display: grid;
  place-content: center;
  width: 1.5em;
  height: 1.5em;
  border: 1px solid white;
  border-radius: 50%;
  background: #3d4658;
  color: white;
  font-size: 0.9em;
}

.mark :global(svg) { width: 1em; height: 1em; }
.clashing { border: 3px dashed #a52a16; }
.clashing .mark { margin: -3px; border-radius: 0.2em; background: #a52a16; }

/* A small stock has room to be larger. */
@media (width >= 64rem) {
  .pile:not(:has(:nth-child(7))) button { zoom: 1.3; }
}

@media (width < 64rem) {
  .counter { grid-template: "chapatis omelets" "middle middle" / 1fr 1fr; gap: 0.6rem 0.5rem; align-items: stretch; }
  .tray { display: grid; grid-template-rows: auto 1fr; }
  h2 { margin-bottom: 0.15rem; font-size: 1rem; line-height: 1.25; }
  .pile { min-height: 0; padding: 0.5rem 0.3rem; }
  .chapati, .omelet { width: 4rem; font-size: 0.9rem; }
  .chapati { height: 3.7rem; }
  .omelet { height: 3rem; }
  .busy { --pan-height: clamp(7rem, 100dvh - 36.5rem, 14rem); }
}

@media (width < 40rem) {
  h2 { font-size: 0.9rem; }
  h2 small { font-size: 0.8rem; }
  .pile { gap: 0.25rem 0.2rem; padding: 0.25rem 0.15rem 0.4rem; border-width: 3px; border-radius: 1.25rem; }
  .chapati, .omelet { width: min(31%, 3.4rem); font-size: min(3.1vw, 0.8rem); }
  .chapati { height: 3.1rem; }
  .omelet { height: 2.75rem; }
  .mark { top: -0.6em; }

  /* A long queue leaves less height for the trays and the pan. */
  .counter { --pan-height: 10rem; }
  .busy { --pan-height: clamp(5rem, 100dvh - 48rem, 10rem); }
  .busy .pile button { height: 2rem; margin-block: 0; }
}
