/* The page fills the window, and the scene takes whatever room the rest leaves. */
.page {
  display: grid;
  grid-template-rows: auto minmax(0, 1fr);
  height: 100dvh;
  min-height: 36rem;
}

.masthead {
  display: flex;
  align-items: center;
  gap: 0.5rem 1.5rem;
  padding: 0.5rem 1rem;
  background: #123f35;
  color: #fdf6e3;

  h1 { margin: 0; font-size: 1.45rem; white-space: nowrap; color: inherit }
}

main {
  display: grid;
  grid-template: "stage timetable" minmax(0, 1fr) "desk timetable" auto / minmax(0, 1fr) 28rem;
}

.stage { grid-area: stage; position: relative; overflow: hidden }
