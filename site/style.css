@import "stet/look";

@palette { color: #a3e06b }

/* The page is always a pond at dusk, whatever the device prefers. */
:root:has(.dark), .dark {
  --tadpole: #b3b0ff;
  --both: #f6ecd0;
  --frog: #a3e06b;
  --lotus: #ff9ec4;
  --ink: #0a1d1c;

  --background: #0a1716;
  --card: #102423;
  --popover: #15302e;
  --muted: #17302e;
  --accent: #1d3b38;
  --secondary: #17302e;
  --muted-foreground: #9db8b1;
  --border: #23413e;
  --primary: var(--frog);
  --primary-foreground: var(--ink);
  --radius: 0.7rem;
  --font-heading: "Iowan Old Style", Palatino, "Palatino Linotype", Georgia, serif;
}

h2 { font-family: var(--font-heading) }

.panel { min-width: 0; padding: 0.7rem; border: 1px solid var(--border); border-radius: 1rem; background: var(--card) }
.panel h2 { font-size: 1.2rem }

/* A note is colored by the tune that it belongs to, wherever it's drawn. */
.from-tadpole { --tint: var(--tadpole) }
.from-both { --tint: var(--both) }
.from-frog { --tint: var(--frog) }

@media (prefers-reduced-motion: reduce) {
  * { animation: none !important }
}
