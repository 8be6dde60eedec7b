.queue {
  position: relative;
  display: flex;
  flex: 1;
  justify-content: center;
  gap: 0.5rem;
  margin: 0;
  padding: 0;
  list-style: none;
}

.customer {
  --portrait-width: clamp(6rem, 17vh, 10rem);
  display: flex;
  flex: 0 1 12.5rem;
  flex-direction: column-reverse;
  align-items: center;
  gap: 0.6rem;
  min-width: 0;
  margin: 0;
  animation: arrive 0.5s ease-out;
}

.person { position: relative; width: min(100%, var(--portrait-width)); }
.person :global(svg) { display: block; width: 100%; }
.fed .person :global(svg) { transform-origin: bottom; animation: cheer 0.6s; }
.feasting .fed .person :global(svg) { animation: dance 0.7s ease-in-out 6; }
.feasting .fed:nth-child(even) .person :global(svg) { animation-direction: reverse; }

.name {
  position: absolute;
  z-index: 1;
  bottom: -0.7rem;
  left: 50%;
  translate: -50%;
  padding-inline: 0.5rem;
  border-radius: 0.25rem;
  background: var(--ink);
  color: var(--paper);
  font-size: 0.8rem;
  font-weight: 700;
}

.bubble {
  position: relative;
  display: grid;
  align-content: space-between;
  justify-items: center;
  gap: 0.2rem;
  width: 100%;
  container-type: inline-size;
  min-height: 5.5rem;
  padding: 0.6rem 0.4rem 0.4rem;
  border-radius: 0.9rem;
  background: var(--paper);
  box-shadow: 0 4px 12px #0005;
  color: var(--ink);
  text-align: center;
  transition: background 0.4s;
}

.bubble::after {
  content: "";
  position: absolute;
  top: calc(100% - 1px);
  left: calc(50% - 0.5rem);
  width: 1rem;
  height: 0.6rem;
  background: inherit;
  clip-path: polygon(0 0, 100% 0, 50% 100%);
}

.fed .bubble { background: #1c6644; color: #e5f7e6; }
.hungry .bubble { background: #ffd3c7; }

p { margin: 0; }
.clue { font-size: 0.97rem; line-height: 1.25; text-wrap: balance; }
.clue small { color: inherit; opacity: 0.8; }
.meal { font-size: min(0.95rem, 11.5cqw); animation: hand-over 0.5s ease-out; }
.grumble { color: #962512; font-size: 0.85rem; font-weight: 700; }
.help { display: flex; flex-wrap: wrap; align-items: center; justify-content: center; }
.hint { font: 700 0.9rem ui-monospace, "DejaVu Sans Mono", monospace; letter-spacing: 0.08em; }
.hint:not(:empty) { padding-inline: 0.3rem; }

.ask {
  width: auto;
  padding: 0.2rem 0.55rem;
  border-radius: 1rem;
  background: #33200f14;
  color: #6d4a22;
  font-size: 0.75rem;
}

.ask:hover { background: var(--egg); }
.ask:focus-visible { outline: 2px solid var(--ink); }

@keyframes arrive { from { opacity: 0; } }
@keyframes dance { 25% { transform: skewX(7deg); } 75% { transform: skewX(-7deg); } }
@keyframes cheer { 30% { scale: 0.96 1.1; } 60% { scale: 1.03 0.96; } }
@keyframes hand-over { from { translate: 0 6rem; scale: 1.5; opacity: 0; } }

/* With no room for a row of people, each one sits beside their clue. */
@media (width < 64rem) {
  .queue {
    display: grid;
    grid-template-columns: repeat(auto-fit, minmax(min(100%, 19rem), 1fr));
    gap: 0.15rem 1rem;
    padding-bottom: 0.35rem;
  }

  .customer { flex-direction: row; gap: 0.5rem; }
  .person { flex: none; width: 2.4rem; margin-inline: 0.2rem; }
  .name { bottom: -0.2rem; padding-inline: 0.2rem; font-size: 0.62rem; line-height: 1.3; }

  .bubble {
    grid-template-columns: 1fr auto;
    place-content: center;
    place-items: center start;
    gap: 0 0.2rem;
    min-height: 2.65rem;
    padding: 0.15rem 0.3rem 0 0.5rem;
    border-radius: 0.6rem;
    text-align: left;
  }

  .bubble::after { top: calc(50% - 0.3rem); left: -0.7rem; rotate: 90deg; }
  .clue { font-size: 0.87rem; line-height: 1.15; }
  .help { grid-area: 1 / 2 / span 2; flex-direction: column; }
  .meal { font-size: 0.8rem; animation-name: arrive; }
}
