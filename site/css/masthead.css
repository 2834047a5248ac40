/* Stars and long days widen the board. The title wraps first, and then the row does. */
.masthead {
  display: flex;
  flex-wrap: wrap;
  align-items: center;
  gap: 0.5rem 1.5rem;
  padding: 0.5rem 1rem;
  background: #123f35;
  color: #fdf6e3;

  h1 { flex: 1 1 0; min-width: min-content; max-width: max-content; margin: 0; font-size: 1.45rem; line-height: 1.1; overflow-wrap: normal; color: inherit }
}

.masthead a { color: inherit; text-decoration: none }
.masthead :is(a[href], .day):hover { background: #ffffff1f }
.masthead :is(a, .day, .extras > button):focus-visible { outline-color: #fdf6e3 }
.days > a svg { width: 1.1rem; height: 1.1rem }

.departures {
  display: flex;
  gap: 0.25rem;
  margin-inline: auto;

  a { display: grid; justify-items: center; padding: 0.2rem 0.7rem; border-radius: 0.5rem; line-height: 1.2 }
  a[href][aria-current] { background: #f2c23e; color: #2b2118 }
  b { display: flex; align-items: center; gap: 0.2rem; font-size: 1rem }
  small { color: inherit; font-size: 0.72rem; white-space: nowrap }
}

.days {
  display: flex;
  align-items: center;

  a { display: grid; place-content: center; width: 2.1rem; height: 2.1rem; border-radius: 0.5rem }
  a:not([href]) { opacity: 0.35 }
  .day { display: flex; align-items: center; gap: 0.2rem; font-weight: 600; white-space: nowrap }
  .day { min-height: 2.1rem; border-radius: 0.5rem; color: inherit; text-decoration: underline dotted; text-underline-offset: 0.2em }
}

.extras {
  display: flex;

  > button { color: inherit }
  > button:enabled:hover { background: #ffffff1f }
  > button svg { width: 1.4rem; height: 1.4rem }
}
