.page {
  --margin: max(0.6rem, (100vw - 78rem) / 2);
  display: flex;
  flex-direction: column;
  min-height: 100dvh;
}

.scene {
  position: relative;
  display: flex;
  min-height: min(100dvh - 24rem, 34rem);
  flex-direction: column;
}

.street {
  position: relative;
  display: flex;
  flex: 1;
  align-items: end;
  padding: 1rem var(--margin) 0;
}

.worktop {
  position: relative;
  flex: 1;
  padding: 1rem var(--margin);
  border-top: 10px solid #9a6234;
  background:
    radial-gradient(60% 90% at 50% 0, #ffb24a2e, transparent),
    repeating-linear-gradient(#0000 0 78px, #0004 78px 80px),
    repeating-linear-gradient(179deg, #0000 0 7px, #0000000d 9px 12px, #0000 13px 23px),
    #4f2d18;
  box-shadow: 0 -4px 12px #0006;
}

@media (width < 64rem) {
  .scene { min-height: 0; }
  .street { padding-top: 0.4rem; }
  .worktop { padding-block: 0.25rem 0.5rem; border-top-width: 6px; }
}
