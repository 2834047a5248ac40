/* A finger's buttons are wider, and with their names they need the gaps too. */
@media (pointer: coarse) and (72rem < width < 75rem) {
  .tools { gap: 0 }
}

/* The desk is narrow on a low screen too, since sideways.css puts it beside the scene. */
@media (max-width: 72rem), (max-height: 30rem) {
  main { grid-template-columns: minmax(0, 1fr) 24rem }
  .masthead { column-gap: 1rem }
  .masthead h1 { font-size: 1.2rem }
  .departures small { display: none }
  .departures a { padding-block: 0.4rem }

  /* Stars go under their train or day, so that they take no width. */
  .departures a, .day { position: relative }
  .rating.finished { position: absolute; bottom: 0; left: 50%; translate: -50% }
  .rating.finished svg { width: 0.62rem; height: 0.62rem }
  .departures a:has(.rating), .day:has(.rating) { padding-block: 0.15rem 0.65rem }

  .notice.wordy { gap: 0.4rem; font-size: 0.75rem }
  .notice.wordy p { line-height: 1.15 }
  .notice.wordy button { width: min-content; height: auto; padding: 0.2rem 0.4rem; line-height: 1.1; white-space: normal }

  /* The buttons keep their names for screen readers. */
  .tools .ghost span { position: absolute; width: 1px; height: 1px; overflow: hidden; clip-path: inset(50%) }
}

/* On a phone or an upright tablet, the timetable goes under the scene and the page scrolls. */
@media (max-width: 52rem) {
  .page { display: block; height: auto }
  main { display: block }

  .masthead { gap: 0.2rem 0.25rem; padding: 0.4rem 0.5rem }
  .masthead h1 { max-width: none; font-size: clamp(0.9rem, 4vw, 1.45rem) }
  .departures { order: 1; width: 100% }
  .departures a { flex: 1; padding-inline: 0 }

  .stage { height: min(94vw, max(58dvh, 17rem)) }
  .ending { top: 50%; padding: 0.6rem 0.9rem 0.8rem; font-size: 0.88rem; line-height: 1.3 }

  .desk { gap: 0.2rem; padding: 0.3rem 0.5rem 0.5rem }
  .notice { padding-inline: 0.4rem; font-size: 0.88rem }
  .tools { gap: 0 }
  .tools .ghost { flex: 0 1 2.9rem; min-width: 0; height: 2.6rem; padding: 0 }
  .tools .ghost svg { width: 1.25rem; height: 1.25rem }
  .onward { padding-inline: 0.75rem }

  .timetable { border-top: 1px solid var(--border); border-left: 0 }
  .timetable h2 { font-size: 0.92rem }
  .chart { margin-inline: 1.6rem }
  .ride { gap: 0.1rem; font-size: 0.72rem }
}
