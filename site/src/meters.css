/* These take the title's place. */
.meters { position: absolute; top: 4px; left: 14px; display: flex; gap: 0; margin: 0; white-space: nowrap }
.meters div { padding: 3px 10px; border-radius: 8px }
dt, dd { margin: 0; line-height: 1.1 }
dt { color: var(--gold); font-size: 0.65rem; font-weight: 600; letter-spacing: 0.08em; text-transform: uppercase }
dd { color: white; font-size: 1.45rem; font-weight: 700 }

.urgent { background: #c4281c }
.urgent dt { color: white }

/* A player's eyes are on the stone, so the whole window warns them. */
.alarm, .glow { position: absolute; inset: 0; pointer-events: none }
.glow { box-shadow: inset 0 0 48px 6px #ff3b2a }

/* On an upright phone the glow is in two parts, whose heights are in small_windows.css. */
.lower { display: none }

@keyframes throb { to { opacity: 0.35 } }

@media (prefers-reduced-motion: no-preference) {
  .alarm { animation: throb 500ms ease-in-out infinite alternate }
}
