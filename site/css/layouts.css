/* Every rule that depends on the screen's size is here. A screen has just one of four layouts:

     wide       over 72rem wide    The scene is over the desk, and the timetable is beside them.
     medium     up to 72rem wide   The same, with a narrower timetable.
     stacked    up to 52rem wide   The timetable is under the desk, and the page scrolls.
     sideways   up to 30rem tall   The scene has the full height, and the rest is beside it.

   A screen that low is sideways at any width, unless it's upright, when it's stacked. The other
   sheets draw each part as it is in the wide layout. Below are the rules that several layouts
   share, then each layout's own, and last the paper's place and size in all of them. */

/* The page fills the window, and the scene takes whatever room the rest leaves. */
.page { display: grid; grid-template-rows: auto minmax(0, 1fr); height: 100dvh }

main {
  display: grid;
  grid-template: "stage timetable" minmax(0, 1fr) "desk timetable" auto / minmax(0, 1fr) 28rem;
}

.stage { grid-area: stage; position: relative; overflow: hidden }

/* Medium, stacked and sideways have no room for the names of trains and buttons. */
@media (width <= 72rem), (height <= 30rem) {
  .departures small { display: none }
  .departures a { padding-block: 0.4rem }

  /* Stars go under their train or day, so that they take no width. */
  .departures a, .day { position: relative }
  .rating.best { position: absolute; bottom: 0; left: 50%; translate: -50% }
  .rating.best svg { width: 0.62rem; height: 0.62rem }
  .departures a:has(.rating), .day:has(.rating) { padding-block: 0.15rem 0.65rem }

  .notice.wordy { gap: 0.4rem; font-size: 0.75rem }
  .notice.wordy p { line-height: 1.15 }
  .notice.wordy button { width: min-content; height: auto; padding: 0.2rem 0.4rem; line-height: 1.1; white-space: normal }

  /* The buttons keep their names for screen readers. */
  .tools .ghost span { position: absolute; width: 1px; height: 1px; overflow: hidden; clip-path: inset(50%) }
}

/* Stacked and sideways have a desk and a timetable that suit a phone. */
@media (width <= 52rem), (height <= 30rem) {
  .notice { font-size: 0.88rem }
  .tools { gap: 0 }
  .tools .ghost { flex: 0 1 2.9rem; min-width: 0; padding: 0 }

  .chart { margin-inline: 1.6rem }
  .ride { gap: 0.1rem; font-size: 0.72rem }

  /* At a phone's width, the title takes the spare room, and the buttons' icons are larger. */
  @media (width <= 52rem) {
    .masthead h1 { max-width: none }
    .tools .ghost svg { width: 1.25rem; height: 1.25rem }
  }
}

/* Wide. At its narrowest, a finger's wider buttons need the gaps between them too. */
@media (72rem < width < 75rem) and (height > 30rem) and (pointer: coarse) {
  .tools { gap: 0 }
}

/* Medium. */
@media (52rem < width <= 72rem) and (height > 30rem) {
  main { grid-template-columns: minmax(0, 1fr) 24rem }

  .masthead { column-gap: 1rem }
  .masthead h1 { font-size: 1.2rem }
}

/* Stacked. */
@media (width <= 52rem) and ((height > 30rem) or (orientation: portrait)) {
  .page { display: block; height: auto }
  main { display: block }

  .masthead { gap: 0.2rem 0.25rem; padding: 0.4rem 0.5rem }
  .masthead h1 { font-size: clamp(0.9rem, 4vw, 1.45rem) }
  .departures { order: 1; width: 100% }
  .departures a { flex: 1; padding-inline: 0 }

  .stage { height: min(94vw, max(58dvh, 17rem)) }

  .desk { gap: 0.2rem; padding: 0.3rem 0.5rem 0.5rem }
  .notice { padding-inline: 0.4rem }
  .tools .ghost { height: 2.6rem }
  .onward { padding-inline: 0.75rem }

  .timetable { border-top: 1px solid var(--border); border-left: 0 }
  .timetable h2 { font-size: 0.92rem }
}

/* Sideways. Only the list of rides and wishes scrolls. */
@media (height <= 30rem) and (orientation: landscape) {
  main { grid-template: "stage timetable" minmax(0, 1fr) "stage desk" auto / minmax(0, 1fr) clamp(20rem, 45%, 24rem) }

  .masthead { gap: 0 0.5rem; padding: 0.1rem 0.5rem }
  .masthead h1 { font-size: 0.95rem }
  .departures { gap: 0 }
  .departures a { flex: none; padding-inline: 0.45rem }
  .departures b { font-size: 0.9rem }

  .desk { gap: 0; padding: 0.1rem 0.4rem 0.35rem; border-left: 1px solid var(--border) }
  .notice { height: 3.4rem; padding-inline: 0.2rem }
  .tools .ghost { height: 2.4rem }
  .onward { padding-inline: 0.6rem }

  .timetable { gap: 0.1rem; padding: 0.25rem 0 0; overflow: hidden }
  .timetable > header { padding-inline: 0.6rem }
  .timetable h2 { font-size: 0.82rem; white-space: nowrap }
  .timetable > header p { font-size: 0.78rem }

  .hint-warning { padding-block: 0; font-size: 0.75rem }

  /* The help has these too. */
  .timetable .house-rules { display: none }

  .chart { display: flex; flex-direction: column; min-height: 0 }
  .chart .riders { overflow: hidden auto; scrollbar-width: none }
  .thumbnails { padding-block: 0.3rem 0.2rem }
  .thumbnail { max-height: 2.2rem }

  /* The season ticket's table has the full height too. */
  .season-ticket[open] {
    grid-template: "entries header" auto "entries pages" auto "entries field" minmax(0, 1fr) / minmax(0, 1fr) 14rem;
    width: min(46rem, 100vw - 1rem);
    padding-block: 0.4rem;

    > header { flex-wrap: wrap; gap: 0; justify-content: space-between }
    .total { order: 1; width: 100% }
    > form { align-self: start }
  }

  .season-ticket .entries a { height: 1.8rem }

  /* A toast lies over the rides, and leaves the floor and the buttons clear. */
  .toasts { --toasts-inset: auto 0.4rem 6.4rem auto; max-width: 19rem }
}

/* The paper at the journey's end lands on the empty car, or mid-scene if that's low. */
.ending {
  --headline-size: clamp(1.2rem, 4.5vw, 1.7rem);
  position: absolute;
  top: clamp(36%, 11rem, 50%);
  left: 50%;
  width: min(25rem, 88%);
  padding: 0.8rem 1.4rem 1.2rem;
  translate: -50% -50%;

  /* Stacked and sideways always have it mid-scene. */
  @media (width <= 52rem), (height <= 30rem) { top: 50% }

  /* It's smaller at a phone's width. */
  @media (width <= 52rem) { padding: 0.6rem 0.9rem 0.8rem; font-size: 0.88rem; line-height: 1.3 }

  /* Its words are smaller on a low screen too. That starts above the sideways layout's 30rem, since
     until then the desk takes some of the scene's height. */
  @media (height <= 36rem) and (orientation: landscape) { --headline-size: 1.2rem; font-size: 0.88rem }
}
