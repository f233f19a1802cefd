.hold-area {
  position: absolute;
  inset: 0;
  touch-action: none;
  user-select: none;
  -webkit-user-select: none;
  -webkit-touch-callout: none;
  -webkit-tap-highlight-color: transparent;
}

.bellows {
  position: absolute;
  inset: auto 8.5% 18px;
  display: grid;
  grid-template-columns: 1fr auto 1fr;
  align-items: center;
  gap: 4px 20px;
}

.bellows p { margin: 0; color: var(--mist); line-height: 1.3 }
.size { text-align: right }
.size strong { font-size: 1.5rem; color: white }

.updraft {
  display: flex;
  justify-content: center;
  align-items: center;
  gap: 10px;
  height: 52px;
  padding: 0 44px;
  border-radius: 26px;
  background: linear-gradient(#ffe5ad, #f5b756);
  box-shadow: 0 4px 0 #a8702a;
  color: #35210a;
  font-size: 1.1rem;
  font-weight: 700;
  touch-action: none;
  transition: translate 60ms, box-shadow 120ms;
}

.updraft[aria-pressed="true"] { translate: 0 3px; box-shadow: 0 1px 0 #a8702a, 0 0 36px #ffd27d99 }
