/* Layout.bench leaves this much of the canvas free. */
.verdict {
  --space: 16px;
  --surface: var(--card);

  position: absolute;
  top: 50%;
  right: 24px;
  translate: 0 calc(-50% + 18px);
  display: flex;
  flex-direction: column;
  gap: var(--space);
  width: calc(min(46%, 440px) - 24px);
  max-height: calc(100% - 96px);
  padding: 24px;
  border: 1px solid #ffffff24;
  border-radius: 20px;
  background: var(--card);
  box-shadow: 0 20px 60px #0006;
  animation: appear 400ms;
}

p, h2 { margin: 0 }
h2 { font-size: 1.55rem; line-height: 1.15 }
.summary { display: flex; align-items: center; gap: 20px; font-size: 1.4rem; line-height: 1.2 }
.score { display: grid; text-align: center }
.score strong { font: 700 4rem / 1 var(--font-heading); color: var(--gold) }
.score small, .goal, .sum { color: var(--mist); font-size: 0.8rem }
.subject { display: flex; justify-content: space-between; color: var(--mist) }
.marks :global(td:nth-child(2)) { white-space: normal }
.goal, .gains { margin-top: 4px }
.gains { color: var(--gold); font-size: max(0.7em, 0.8rem); font-weight: 600 }
.marks { flex: auto; min-height: 0; overflow-y: auto }
.marks :global(.data-table) { margin-inline: 0; padding-inline: 0 }
.sum { margin-top: 8px; text-align: right }
.foot { position: relative; margin-top: calc(-1 * var(--space)); padding-top: var(--space) }
.fault { color: var(--ember) }
.choices { display: flex; gap: 10px }
.choices button { flex: 1; min-height: 44px }
