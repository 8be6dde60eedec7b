.damage {
  position: relative;
  display: flex;
  align-items: center;
  align-self: center;
  gap: 0.75rem;
  margin: 0.6rem var(--margin) 0;
  background: var(--paper);
  color: var(--ink);
}

p { margin: 0; }
button { flex: none; }
