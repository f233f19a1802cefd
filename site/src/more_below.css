.more-below {
  position: absolute;
  z-index: 3;
  inset: auto 0 100%;
  display: flex;
  justify-content: center;
  margin: 0;
  padding-top: 12px;
  background: linear-gradient(transparent, var(--surface) 14px);
  pointer-events: none;
}

span { display: flex; align-items: center; gap: 4px; color: var(--gold); font-size: 0.72rem; line-height: 16px }
span :global(svg) { width: 14px; height: 14px }
