:global(dialog.ledger) {
  --surface: var(--popover);

  display: flex;
  flex-direction: column;
  width: min(520px, 100% - 20px);
  max-height: calc(100% - 20px);
}

p { margin: 0 }
.dialog-title { margin-bottom: 8px }
.ending { color: var(--mist) }
.entries { min-height: 0; margin: 0; overflow-y: auto }
.entries :global(.data-table) { margin-inline: 0 }
.entries :global(:is(td, th)) { white-space: normal }
.entries :global(.slice) { display: block; width: 56px }
.scored { display: flex; align-items: center; gap: 6px }

.foot {
  position: relative;
  display: flex;
  flex-wrap: wrap;
  gap: 8px 10px;
  margin: 0;
  padding-top: 10px;
}

.foot button { flex: auto; min-height: 44px }
.refusal { flex: 100%; color: var(--ember); font-size: 0.8rem; line-height: 1.2 }
.total { display: flex; flex: 100%; justify-content: space-between; align-items: baseline }
.total strong { font: 700 1.5rem / 1.1 var(--font-heading); color: var(--gold) }

/* This takes the side of the foot where the verdict had "Clock off": the right, or a phone's bottom. */
.foot .back { flex-basis: 44% }
