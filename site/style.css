@import "stet/look";
@import "./small_windows.css";

@palette { color: #5a6fe0 }

:root {
  --font-heading: "Iowan Old Style", "Palatino Linotype", Palatino, Georgia, "Liberation Serif", serif;
  --radius: 12px;
  --night: #0d1029;
  --gold: #ffd27d;
  --mist: #c3cdf2;
  --ember: #ff9378;
}

body { background: var(--night) }

/* It's always night here, so the look's grays become blues. */
main.dark {
  --background: #12163a;
  --card: #12163a;
  --popover: #161b45;
  --muted: #1d2352;
  --secondary: #282f66;
  --accent: #353d7c;
  --border: #ffffff22;
  --muted-foreground: var(--mist);
  --primary: var(--gold);
  --primary-hover: #ffe5ad;
  --primary-foreground: #35210a;
  --ring: #8fd8ff;

  position: fixed;
  inset: 0;
  overflow: hidden;
  color: #f1f4ff;
}

h1 {
  position: absolute;
  z-index: 1;
  top: 18px;
  left: 24px;
  margin: 0;
  font: 700 0.95rem / 1.2 var(--font-heading);
  letter-spacing: 0.2em;
  text-transform: uppercase;
  pointer-events: none;
}

h2 { font-family: var(--font-heading); letter-spacing: 0 }

.stage { position: absolute; inset: 0; width: 100%; height: 100% }
.slice { width: 100%; height: auto }

.tools { position: absolute; top: 10px; right: 14px; display: flex }
.tools button { min-width: 36px; padding-inline: 9px; color: inherit }

dialog { width: min(960px, 100% - 20px); max-width: none }
dialog.notice { width: min(420px, 100% - 20px) }
.notice p { outline: none }
.dialog-title { display: flex; justify-content: space-between; align-items: center }
.dialog-title h2 { margin: 0; font-size: 1.6rem }

.too-heavy {
  position: absolute;
  inset: auto 16px 32px;
  font: italic 1.5rem var(--font-heading);
  text-align: center;
  color: var(--gold);
  animation: vanish 400ms 1.4s forwards;
}

@keyframes appear { from { opacity: 0 } }
@keyframes vanish { to { opacity: 0 } }
