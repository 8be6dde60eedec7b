.night-star { display: flex; color: var(--egg); }
.perfect :global(svg) { fill: currentColor; }
