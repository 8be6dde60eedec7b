.night-star { display: flex; color: var(--egg); }
.solid :global(svg) { fill: currentColor; }

/* A contrast theme puts its own background behind text, but not behind an icon. */
@media (forced-colors: active) {
  .night-star { background: Canvas; box-shadow: 0 0 0 2px Canvas; color: CanvasText; forced-color-adjust: none; }
}
