@import "stet/look";

@palette { color: #ffc93c; gray: warm }

:root {
  --night: #17143a;
  --ink: #33200f;
  --paper: #fff6e2;
  --chapati: #f0d5a0;
  --scorch: #a9662a;
  --egg: #ffc93c;
  --tomato: #c93a24;
  --leaf: #1f7a4d;
  --font-heading: Rockwell, "Roboto Slab", "DejaVu Serif", Georgia, serif;

  --chapati-surface:
    radial-gradient(ellipse 9% 6% at 27% 22%, #a9662a99 30%, transparent),
    radial-gradient(ellipse 6% 8% at 68% 15%, #a9662a77 30%, transparent),
    radial-gradient(ellipse 11% 6% at 62% 83%, #a9662a99 30%, transparent),
    radial-gradient(ellipse 5% 5% at 30% 79%, #a9662a88 30%, transparent),
    radial-gradient(ellipse 4% 4% at 84% 31%, #a9662a66 30%, transparent),
    radial-gradient(closest-side, #f9e6bc 55%, var(--chapati) 85%, #dfb56f);
  --omelet-surface:
    radial-gradient(circle at 16% 20%, #e0492f 2.5px, transparent 3.5px),
    radial-gradient(circle at 80% 84%, #e0492f 3px, transparent 4px),
    radial-gradient(circle at 70% 13%, #4c9a3f 2px, transparent 3px),
    radial-gradient(circle at 30% 87%, #4c9a3f 2px, transparent 3px),
    radial-gradient(#ffe47a 40%, var(--egg));
  --omelet-shape: 42% 36% 44% 34% / 50% 44% 48% 42%;
}

body {
  background: var(--night);
}

@media (prefers-reduced-motion: reduce) {
  *, ::before, ::after {
    animation: none !important;
    transition: none !important;
  }
}
