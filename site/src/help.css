.help { display: grid; grid-template-columns: 3fr 3fr 2fr; gap: 16px 32px }
h3 { margin: 0 0 8px; color: var(--gold) }
p { margin: 0 0 12px }

.airs { margin: 0 0 12px; padding: 0; border-radius: 12px; overflow: hidden; list-style: none }
.airs li { margin: 0; padding: 10px 14px }
.cold { background: #414792 }
.wet { background: #14567e }
.warm { background: #863a49 }

.shifts { grid-column: 1 / -1; columns: 2; column-gap: 32px }
.shifts h3 { column-span: all }
.shifts p { break-inside: avoid }
