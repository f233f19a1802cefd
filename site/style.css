@import "stet/look";

@palette { color: #5a6fe0 }

:root {
  --font-heading: "Iowan Old Style", "Palatino Linotype", Palatino, Georgia, "Liberation Serif", serif;
  --radius: 12px;
  --night: #0d1029;
  --gold: #ffd27d;
  --mist: #c3cdf2;
}

body { background: var(--night) }

main { position: fixed; inset: 0; overflow: hidden; color: #f1f4ff }

.stage { position: absolute; inset: 0; width: 100%; height: 100% }

.too-heavy {
  position: absolute;
  inset: auto 16px 32px;
  font: italic 1.5rem var(--font-heading);
  text-align: center;
  color: var(--gold);
  animation: appear 300ms;
}

@keyframes appear { from { opacity: 0 } }
