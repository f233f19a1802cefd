/* How the page fits a small window. Every breakpoint in the page's styles is here, and the other
   sheets are for a roomy window. src/paint/layout.stet fits the canvas by the same ones.

   The blocks overlap, and a later one wins. Each rule begins with `main`, so that it outranks the
   view's own sheet, which loads after this one. */

/* Too slim for the toolbar's words. */
@media (width < 760px) {
  main h1 { top: 14px; left: 14px; font-size: min(3.8vw, 0.95rem); letter-spacing: 0; text-transform: none }

  main .tools { top: 4px; right: 4px }
  main .tools button { width: 10.5vw; min-width: 0; max-width: 44px; padding-inline: 0 }
  main .tools span { display: none }

  main .docket { top: 48px; left: 14px; grid-template-columns: 58px 1fr; gap: 6px 10px }
  main .docket h2 { font-size: 1.35rem }
  main .docket .note { margin-right: 110px; font-size: 0.9rem }

  main .help { grid-template-columns: none }
  main .help .shifts { grid-column: auto; columns: auto }
}

/* An upright phone. This is Layout.is_narrow. */
@media (width < 760px) and (height >= 520px), (width < 560px) and (height >= 440px) {
  main .bellows { inset: auto 20px 14px; grid-template-columns: 1fr 8.5rem; gap: 6px }
  main .updraft { height: 46px; padding: 0 }
  main .size { font-size: 0.8rem }
  main .size strong { font-size: 1.2rem }

  /* A second line would run into the gauge, so this has nearly the whole window's width. */
  main .bellows .advice { grid-column: 1 / -1; margin-inline: -16px; font-size: 0.72rem; text-align: center }

  /* The storm's labels are at the window's very edges, so the glow stays above and below them.
     Layout.field begins at least 242 px from the top, and ends 178 px from the foot. The warm air's
     label can run 48 px past that, which leaves 130. Each glow stops about 30 px short. */
  main .glow { height: 210px; mask-image: linear-gradient(black 30%, transparent 85%) }
  main .lower { display: block; top: auto; height: 100px; rotate: 180deg }

  /* The verdict is below Layout.bench, so "Back to work" has to take the ledger's bottom row. */
  main .verdict { inset: max(53%, 275px) 10px 10px; translate: none; width: auto }
  main .ledger .foot .back { flex-basis: 100% }
}

/* Slim or short. */
@media (width < 760px) or (height < 520px) {
  main .meters { top: 6px; left: 6px }
  main .meters div { padding-inline: 4px }
  main .meters dt { font-size: 0.55rem; letter-spacing: 0 }
  main .meters dd { font-size: min(4.2vw, 1rem) }

  main .verdict { --space: 8px; padding: 12px }
  main .verdict .summary { font-size: 1rem }
  main .verdict .score strong { font-size: 2.6rem }
  main .verdict h2 { font-size: 1.2rem }

  main dialog.ledger { padding: 12px }
  main .ledger .dialog-title h2 { font-size: 1.2rem }
  main .ledger .entries .slice { width: 44px }
}

/* Short. This is Layout.is_short. */
@media (height < 520px) {
  main h1 { clip-path: inset(50%) }
  main .tools { top: 0 }

  main .docket { top: 3px; width: 320px; grid-template-columns: 32px 1fr; gap: 8px }
  main .docket h2 { font-size: 1rem }
  main .docket :is(.patron, .note) { display: none }

  main .under-docket { top: 40px; border-radius: 8px; background: var(--night) }
  main .under-docket div { display: flex; align-items: baseline; gap: 4px; padding-inline: 6px }

  main .bellows { inset: auto 20px 10px; font-size: 0.75rem }
  main .updraft { height: 34px; padding: 0 12px; font-size: 0.9rem }

  /* There's too little room for the marks to scroll by themselves. */
  main .verdict { overflow-y: auto; padding-block: 8px 0 }
  main .verdict .subject { font-size: 0.75rem }
  main .verdict .marks { flex: none }
  main .verdict :is(td, th) { padding-inline: 2px; font-size: 0.75rem }
  main .verdict .foot { position: sticky; bottom: 0; z-index: 3; margin-top: auto; padding-block: 4px 8px; background: var(--card) }
}

/* Short, and no wider than an upright phone. */
@media (width < 560px) and (height < 520px) {
  /* Only the title fits beside the toolbar. */
  main .docket { width: calc(47.5% - 22px) }
  main .docket h2 { font-size: 0.8rem }
  main .docket .eyebrow { display: none }

  /* Under 440 px high isn't upright, but the ledger is no wider there, so it keeps the same rows. */
  main .ledger .foot .back { flex-basis: 100% }
}

/* A short upright phone. Its field begins 86 px from the top, and the label leaves 98 at the foot. */
@media (width < 560px) and (440px <= height < 520px) {
  main .glow { height: 80px }
}

/* The shortest of those. The words "Scroll for more" would hide the summary, so there's only an arrow. */
@media (width < 560px) and (440px <= height < 480px) {
  main .verdict .more-below { right: -10px; justify-content: end; background: none }
  main .verdict .more-below span { gap: 0; font-size: 0 }
}
