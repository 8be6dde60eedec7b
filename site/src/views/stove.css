.stove {
  display: grid;
  justify-items: center;
  gap: 0.4rem;
}

.pan {
  container-type: size;
  position: relative;
  display: grid;
  grid-template: 100% / 100%;
  place-items: center;
  width: min(100%, 25rem);
  height: var(--pan-height, clamp(10rem, 100dvh - 31.5rem, 14rem));
  border: 7px solid #45403f;
  border-radius: 50%;
  background: repeating-radial-gradient(#fff0 0 14px, #ffffff08 15px 16px), radial-gradient(at 40% 30%, #3a3534, #171413 75%);
  box-shadow: 0 6px 0 #0e0b0a, 0 13px 5px -1px #ff7a1ccc, 0 18px 30px #ff4d0099;
  color: var(--ink);
  font-family: var(--font-heading);
  font-weight: 700;
}

.wrapper {
  display: flex;
  align-items: center;
  justify-content: center;
  width: 95%;
  height: 92%;
  border-radius: 50% 49% 51% 48%;
  background: var(--chapati-surface);
  font-size: 8.5cqw;
  animation: land 0.25s ease-out;
}

.letter { line-height: 1.2; }
.wrapper.long, .long .filling { font-size: 6.6cqw; }
.wrapper.undone > * { animation: shake 0.4s; }

.gap {
  display: grid;
  flex: none;
  place-content: center;
  width: auto;
  min-width: max(9cqw, 1.8rem); /* A + grows when it's chosen. */
  height: 4.5rem;
  padding: 0;
  background: none;
  color: inherit;
  font: inherit;
}

.gap:focus-visible { outline: 3px solid var(--ink); outline-offset: -2px; }

.slit {
  display: grid;
  place-content: center;
  width: 1.35rem;
  height: 1.35rem;
  border-radius: 50%;
  background: #94561f;
  color: white;
  font: 700 1rem / 1 var(--font-sans);
  transition: scale 0.15s;
}

.gap:hover .slit, [aria-pressed="true"] .slit { scale: 1.3; background: var(--tomato); }

.filling {
  margin-inline: 0.1em;
  padding: 0.3em;
  border-radius: var(--omelet-shape);
  background: var(--omelet-surface);
  box-shadow: 0 2px 5px #5a330a88;
  font-size: 8.5cqw;
  line-height: 1.3;
  animation: land 0.2s ease-out;
}

/* It waits above the row of letters, so in a shallow pan it's smaller, and rides up on the rim. */
.filling.waiting {
  --height: 1.9em;
  --half-row: 6.2cqw;
  position: absolute;
  top: min(-0.25rem, 50% - var(--half-row) - var(--height));
  rotate: -4deg;
  font-size: min(7cqw, 22cqh);
}

.finished {
  font-size: 9cqw;
  animation: roll-up 0.6s cubic-bezier(0.3, 0.9, 0.4, 1.15);
}

.say {
  display: grid;
  align-items: center;
  min-height: 3rem;
  margin: 1rem 0 0;
  color: var(--paper);
  font-size: 1rem;
  line-height: 1.35;
  text-align: center;
  text-wrap: balance;
}

.actions { display: flex; flex-wrap: wrap; justify-content: center; gap: 0.75rem; }

.roll, .cook {
  height: 3rem;
  padding-inline: clamp(1.5rem, 10vw, 3rem);
  border: 0;
  border-radius: 1.5rem;
  background: var(--tomato);
  box-shadow: 0 4px 0 #75190b;
  color: white;
  font: 700 1.3rem var(--font-heading);
}

.cook { padding-inline: 1.1rem; background: var(--leaf); box-shadow: 0 4px 0 #0f4129; font-size: 1rem; }
.actions button:active { translate: 0 3px; box-shadow: none; }
.actions [aria-disabled="true"] { background: #0005; box-shadow: none; }

@keyframes land { from { scale: 1.2; opacity: 0; } }
@keyframes shake { 20%, 60% { translate: -6px; } 40%, 80% { translate: 6px; } }

@keyframes roll-up {
  from { transform: translateY(2.5rem) scaleY(2.6) rotateX(720deg); }
}

@media (width < 64rem) {
  .say { min-height: 1.5rem; margin-top: 0.8rem; }
  .roll, .cook { height: 2.5rem; }
  .roll { font-size: 1.15rem; }
}

@media (width < 40rem) {
  .stove { gap: 0.2rem; }
  .pan { border-width: 5px; }
  .say { min-height: 2.2rem; margin-top: 0.6rem; font-size: 0.87rem; line-height: 1.25; }
}
