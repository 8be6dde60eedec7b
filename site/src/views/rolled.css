.rolled {
  position: relative;
  display: inline-block;
  padding: 0 1.05em 0 0.55em;
  border-radius: 0.4em / 50%;
  background: linear-gradient(#e2b873, #fbe9c3 30%, var(--chapati) 70%, #c08a42);
  box-shadow: 0 0.08em 0.15em #0006;
  color: var(--ink);
  font: 700 1em / 1.8 var(--font-heading);
  white-space: nowrap;
}

b {
  display: inline-block;
  margin-inline: 0.06em;
  padding-inline: 0.1em;
  background: linear-gradient(#eda916, #ffe066 30%, var(--egg) 70%, #d58c0b);
  font-weight: inherit;
}

/* This is the cut end, where the layers show. */
.rolled::after {
  content: "";
  position: absolute;
  inset: 0 0 0 auto;
  width: 0.8em;
  border-radius: 50%;
  background: radial-gradient(closest-side, var(--tomato) 22%, var(--egg) 26% 48%, var(--scorch) 52% 58%, #fbe9c3 62% 86%, var(--scorch) 92%);
}
