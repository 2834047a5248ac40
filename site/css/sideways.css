/* On a phone that's on its side, or any screen as low, the scene has the full height, with all the
   rest beside it. Only the list of rides and wishes scrolls. */
@media (orientation: landscape) and (max-height: 30rem) {
  .page { display: grid; height: 100dvh }

  main {
    display: grid;
    grid-template: "stage timetable" minmax(0, 1fr) "stage desk" auto / minmax(0, 1fr) clamp(20rem, 45%, 24rem);
  }

  .masthead { gap: 0 0.5rem; padding: 0.1rem 0.5rem }
  .masthead h1 { font-size: 0.95rem }
  .departures { order: 0; width: auto; gap: 0 }
  .departures a { flex: none; padding-inline: 0.45rem }
  .departures b { font-size: 0.9rem }

  .stage { height: auto }
  .ending { top: 50% }

  .desk { gap: 0; padding: 0.1rem 0.4rem 0.35rem; border-left: 1px solid var(--border) }
  .notice { height: 3.4rem; padding-inline: 0.2rem; font-size: 0.88rem }
  .tools { gap: 0 }
  .tools .ghost { flex: 0 1 2.9rem; min-width: 0; height: 2.4rem; padding: 0 }
  .onward { padding-inline: 0.6rem }

  .timetable { gap: 0.1rem; padding: 0.25rem 0 0; overflow: hidden; border-top: 0; border-left: 1px solid var(--border) }
  .timetable > header { padding-inline: 0.6rem }
  .timetable h2 { font-size: 0.82rem; white-space: nowrap }
  .timetable > header p { font-size: 0.78rem }

  .hint-warning { padding-block: 0; font-size: 0.75rem }

  /* The help has these too. */
  .timetable .house-rules { display: none }

  .chart { display: flex; flex-direction: column; min-height: 0; margin-inline: 1.6rem }
  .chart .riders { overflow: hidden auto; scrollbar-width: none }
  .thumbnails { padding-block: 0.3rem 0.2rem }
  .thumbnail { max-height: 2.2rem }
  .ride { gap: 0.1rem; font-size: 0.72rem }

  /* The season ticket's table has the full height too. */
  .season-ticket[open] {
    grid-template: "entries header" auto "entries pages" auto "entries field" minmax(0, 1fr) / minmax(0, 1fr) 14rem;
    width: min(46rem, 100vw - 1rem);
    padding-block: 0.4rem;

    > header { flex-wrap: wrap; gap: 0; justify-content: space-between }
    .total { order: 1; width: 100% }
    > form { align-self: start }
  }

  .season-ticket .entries a { height: 1.8rem }

  /* A toast lies over the rides, and leaves the floor and the buttons clear. */
  .toasts { --toasts-inset: auto 0.4rem 6.4rem auto; max-width: 19rem }
}
