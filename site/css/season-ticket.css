/* Only the table scrolls, so the pages and the field stay in reach. */
.season-ticket[open] {
  display: grid;
  grid-template: "header" auto "pages" auto "entries" minmax(0, 1fr) "field" auto / minmax(0, 1fr);
  gap: 0.5rem;
  width: min(34rem, 100vw - 1rem);
  max-width: none;
  max-height: calc(100dvh - 1rem);
  padding: 0.75rem;

  > * { margin: 0 }
  h2, p { margin: 0 }

  > header { grid-area: header; display: flex; align-items: center; gap: 0.75rem }
  .total { margin-left: auto; font-weight: 600 }
  > nav { grid-area: pages; display: flex; align-items: center; justify-content: space-between; text-align: center }
  > nav p { overflow-wrap: anywhere }

  > form { grid-area: field; display: flex; flex-flow: row wrap; align-items: center; gap: 0.4rem }
  > form input { flex: 1; width: 4rem; min-width: 0 }
  > form p { flex-basis: 100% }
}

.season-ticket .entries {
  grid-area: entries;
  max-height: 100%;
  overflow: auto;

  table { width: 100%; min-width: 0; table-layout: fixed }
  :is(th, td) { height: auto; padding: 0; text-align: center; white-space: normal }
  th { padding-block: 0.25rem; font-size: 0.72rem; line-height: 1.15 }
  td:first-child { font-weight: 600; overflow-wrap: anywhere }

  a { display: grid; place-content: center; height: 2.3rem; border-radius: 0.4rem; color: inherit; font-size: 0.8rem; text-decoration: none; outline-offset: -2px }
  a:hover { background: #f2c23e44 }
  a[aria-current] { box-shadow: inset 0 0 0 2px var(--primary) }
}
