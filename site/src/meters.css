/* These take the title's place. */
.meters { position: absolute; top: 4px; left: 14px; display: flex; gap: 0; margin: 0; white-space: nowrap }
.meters div { padding: 3px 10px; border-radius: 8px }
dt, dd { margin: 0; line-height: 1.1 }
dt { color: var(--gold); font-size: 0.65rem; font-weight: 600; letter-spacing: 0.08em; text-transform: uppercase }
dd { color: white; font-size: 1.45rem; font-weight: 700 }

.urgent { background: #c4281c }
.urgent dt { color: white }

/* A player's eyes are on the stone, so the whole window warns them. */
.alarm, .glow { position: absolute; inset: 0; pointer-events: none }
.glow { box-shadow: inset 0 0 48px 6px #ff3b2a }
.lower { display: none }

/* Here the storm's labels are at the window's very edges, so the glow stays above and below them. */
@media (width < 760px) and (height >= 520px), (width < 560px) and (height >= 440px) {
  .glow { height: 210px; mask-image: linear-gradient(black 30%, transparent 85%) }
  .lower { display: block; top: auto; height: 100px; rotate: 180deg }
}

@media (width < 560px) and (440px <= height < 520px) {
  .glow { height: 80px }
}

@keyframes throb { to { opacity: 0.35 } }

@media (prefers-reduced-motion: no-preference) {
  .alarm { animation: throb 500ms ease-in-out infinite alternate }
}

@media (width < 760px) or (height < 520px) {
  .meters { top: 6px; left: 6px }
  .meters div { padding-inline: 4px }
  dt { font-size: 0.55rem; letter-spacing: 0 }
  dd { font-size: min(4.2vw, 1rem) }
}

@media (height < 520px) {
  .under-docket { top: 40px; border-radius: 8px; background: var(--night) }
  .under-docket div { display: flex; align-items: baseline; gap: 4px; padding-inline: 6px }
}
