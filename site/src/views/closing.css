.closing {
  display: grid;
  grid-template-columns: repeat(auto-fit, minmax(min(100%, 20rem), 1fr));
  gap: 1.25rem 2.5rem;
  max-width: 58rem;
  margin: 0.5rem auto;
  padding: 1.5rem clamp(0.9rem, 3vw, 2rem);
  border-radius: 0.5rem;
  outline: none;
  background: var(--paper);
  box-shadow: 0 8px 24px #0008;
  color: var(--ink);
  font-size: 1rem;
  animation: slide-in 0.4s ease-out;
}

.summary { display: grid; align-content: start; gap: 0.8rem; }
h2 { margin: 0; font-size: 1.6rem; }
h3 { margin: 0 0 0.4rem; }
p { margin: 0; }
.perfect { display: flex; align-items: center; gap: 0.4rem; color: var(--leaf); font: 700 1.2rem var(--font-heading); }
.perfect :global(svg) { color: var(--scorch); fill: var(--egg); }
.no-star { font-weight: 700; }
.verdict:has(+ .reason) { color: #a52a16; font-weight: 700; }
button { align-items: center; min-height: 2.75rem; padding-inline: 1rem; font-size: 1rem; }
button.primary { background: var(--tomato); color: white; }
ol { margin: 0; padding: 0; list-style: none; }
details { margin-top: 0.75rem; }

li {
  display: flex;
  align-items: center;
  gap: 0.6rem;
  margin: 0;
  padding: 0.3rem 0.5rem;
  border-bottom: 1px dashed #33200f33;
  font-size: 0.9rem;
}

.fatal { border-radius: 0.4rem; outline: 2px solid var(--tomato); background: #ffdcd2; }
.turn { font-weight: 700; }
.recipe { color: #6d5336; font-size: 0.8rem; }
.eater { margin-left: auto; }

@keyframes slide-in { from { translate: 0 1.5rem; opacity: 0; } }

@media (forced-colors: active) {
  .perfect :global(svg) { color: CanvasText; fill: CanvasText; }
}
