.night-desk {
  --surface: var(--night);

  display: grid;
  grid-template-columns: repeat(auto-fit, minmax(min(300px, 100%), 1fr));
  gap: 12px 32px;
  margin: 0 0 18px;
  padding: 14px;
  border: 1px solid var(--border);
  border-radius: 14px;
  background: var(--night);
}

h3 { margin: 0 0 4px; font: 700 1.2rem var(--font-heading); color: var(--gold) }
p { margin: 0; color: var(--mist) }
.actions { display: flex; flex-flow: row wrap; gap: 10px; margin-top: 10px }
.actions label { width: 6.5rem; margin: 0 }
.actions :is(button, input) { align-self: end; min-height: 44px; margin: 0 }
.refusal { margin-top: 8px; color: var(--ember) }

.best-shifts { align-self: center; min-width: 0 }
.best-shifts p { font-style: italic; text-align: center }
