/* The line keeps its height while it's blank, so that the pan doesn't move as it fills. */
.note-line {
  --graphite: #3d4658;
  display: flex;
  flex-wrap: wrap;
  align-items: center;
  justify-content: center;
  gap: 0 0.2rem;
  width: 100%;
  min-height: 1.5rem;
  outline: none;
  background: linear-gradient(90deg, #3d465855 50%, #0000 0) center bottom 0.3rem / 6px 1px repeat-x;
}

.note-line:has(.note) { background: none; }
.jotting { display: flex; align-items: center; }

button {
  flex: none;
  width: auto;
  height: 1.5rem;
  min-height: 0;
  border-radius: 0.3rem;
  color: var(--graphite);
  white-space: nowrap;
}

button:hover { background: #dde3ee; }
button:focus-visible { outline: 2px solid var(--ink); outline-offset: -1px; }

.note {
  display: block;
  padding: 0 0.2rem;
  font: italic min(0.85rem, 10.5cqw) / 1 var(--font-sans);
}

/* The omelet is ringed, as it would be in pencil. */
u {
  margin-inline: 1px;
  padding-inline: 2px 3px;
  border: 1px solid;
  border-radius: 0.6em;
  font-weight: 700;
  text-decoration: none;
}

.note[aria-disabled="true"] { background: none; text-decoration: line-through; opacity: 0.75; }
.rub-out { display: grid; place-content: center; width: 1.5rem; padding: 0; font-size: 0.85rem; }
.caution { color: #a52a16; font-size: 0.72rem; font-weight: 700; white-space: nowrap; }

/* The customer holds the offer, where it moves nothing, and is far from the hint that costs a star. */
.pencil {
  position: absolute;
  z-index: 1;
  padding: 0 0.4rem;
  border: 1px solid var(--graphite);
  background: #eef2f9;
  font-size: 0.75rem;
}

@media (width >= 64rem) {
  .pencil { top: calc(100% + min(100cqw + 0.8rem, var(--portrait-width)) - 1.5rem); }
}

@media (width < 64rem) {
  .note-line { grid-area: 2 / 1; justify-content: start; }

  .pencil {
    top: calc(50% - 1.3rem);
    right: calc(100% + 0.45rem);
    width: 2.9rem;
    height: 1.9rem;
    padding: 0 0.2rem;
    font-size: 0.72rem;
    line-height: 1;
    text-align: center;
    white-space: normal;
  }
}
