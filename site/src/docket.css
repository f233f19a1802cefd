.docket {
  position: absolute;
  top: 52px;
  left: 24px;
  display: grid;
  grid-template-columns: 76px 1fr;
  align-items: center;
  gap: 8px 14px;
  width: min(400px, 100% - 28px);
  text-shadow: 0 1px 8px var(--night);
}

p, h2 { margin: 0; line-height: 1.25 }
h2 { font-size: 1.75rem }
.patron { color: var(--mist) }
.note { grid-column: 1 / -1; font: italic 1rem / 1.2 var(--font-heading) }

.eyebrow {
  color: var(--gold);
  font-size: 0.7rem;
  font-weight: 600;
  letter-spacing: 0.1em;
  text-transform: uppercase;
}
