.tally { margin: 0 0 14px; color: var(--gold) }

.shelves {
  display: grid;
  grid-template-columns: repeat(auto-fill, minmax(min(270px, 100%), 1fr));
  gap: 10px;
  margin: 0;
  padding: 0;
  list-style: none;
}

.shelves li:last-child { grid-column: 1 / -1 }

.shelf {
  display: grid;
  grid-template-columns: 72px 1fr;
  align-items: center;
  gap: 12px;
  width: 100%;
  height: 100%;
  padding: 12px;
  border: 1px solid var(--border);
  border-radius: 14px;
  background: #ffffff0a;
  text-align: left;
}

.shelf:hover { background: #ffffff1a }
.shelf[aria-current="true"] { border-color: var(--gold) }
.untried :global(.slice) { opacity: 0.4 }
.about { display: grid; gap: 2px }
.about strong { font: 700 1.1rem / 1.2 var(--font-heading) }
.best-stone { display: flex; align-items: center; gap: 8px; color: var(--mist) }
