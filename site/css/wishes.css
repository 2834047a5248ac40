/* A mark is part of the sunny picture, so it keeps its colors in dark mode. */
.wish-mark {
  --rim: #6b5f4b;
  color: #2b2118;
  pointer-events: none;

  .bubble { fill: #fffdf6; stroke: var(--rim); stroke-width: 3 }
  svg { width: 28px; height: 28px; stroke-width: 2.6 }
  .verdict circle { fill: var(--rim); stroke: white; stroke-width: 2 }
  .verdict path { fill: none; stroke: white; stroke-width: 3.6; stroke-linecap: round; stroke-linejoin: round }

  &[data-state="open"] .bubble { stroke-dasharray: 7 4.5 }
  &[data-state="granted"] { --rim: #17734f }
  &[data-state="missed"] { --rim: #a4431b }
}

.wish-bullet { flex: none; width: 1.5rem; height: 1.5rem }

.wishes {
  position: relative;
  display: grid;
  gap: 0.15rem;
  background: var(--card);
  font-size: 0.8rem;
  line-height: 1.2;

  li { display: flex; align-items: center; gap: 0.35rem }
  li:first-child { padding-top: 0.4rem }
  .held { font-weight: 600 }
}
