.docket {
  position: absolute;
  top: 52px;
  left: 24px;
  display: grid;
  grid-template-columns: 76px 1fr;
  align-items: center;
  gap: 8px 14px;
  width: min(400px, 100% - 28px);
  text-shadow: 0 1px 8px var(--night);
}

p, h2 { margin: 0; line-height: 1.25 }
h2 { font-size: 1.75rem }
.patron { color: var(--mist) }
.note { grid-column: 1 / -1; font: italic 1rem / 1.2 var(--font-heading) }

.eyebrow {
  color: var(--gold);
  font-size: 0.7rem;
  font-weight: 600;
  letter-spacing: 0.1em;
  text-transform: uppercase;
}

@media (width < 760px) {
  .docket { top: 48px; left: 14px; grid-template-columns: 58px 1fr; gap: 6px 10px }
  h2 { font-size: 1.35rem }
  .note { margin-right: 110px; font-size: 0.9rem }
}

@media (height < 520px) {
  .docket { top: 3px; width: 320px; grid-template-columns: 32px 1fr; gap: 8px }
  h2 { font-size: 1rem }
  .patron, .note { display: none }
}

/* Only the title fits beside the toolbar. */
@media (height < 520px) and (width < 560px) {
  .docket { width: calc(47.5% - 22px) }
  h2 { font-size: 0.8rem }
  .eyebrow { display: none }
}
