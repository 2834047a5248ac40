/* Passengers while they're being placed. */
.planning { touch-action: none }

.footprint.landing { --tint: color-mix(in srgb, var(--coat) 70%, white) }

.slot {
  cursor: grab;

  .patch { fill: transparent; transition: fill 0.15s }
  &:hover .patch { fill: #ffffff70 }
  &.held .patch { fill: #fffdf6; stroke: var(--coat); stroke-width: 4 }
  .footprint { --tint: var(--coat); opacity: 0.4 }
  .tick { fill: none; stroke: #1f6f5c; stroke-width: 6; stroke-linecap: round; stroke-linejoin: round }
}

.figure {
  cursor: grab;
  transition: transform 0.18s ease-out, opacity 0.25s, visibility 0.25s;

  .halo { fill: none; stroke: color-mix(in srgb, var(--coat) 75%, #3a2a20); stroke-width: 34; stroke-linejoin: round }
  &.held:not([data-presence="waiting"]) .halo { stroke: #2b2118; stroke-width: 42 }

  &[data-presence="waiting"] { pointer-events: none }
  &[data-presence="elsewhere"] { opacity: 0; visibility: hidden }
  &[data-presence="lifted"] { opacity: 0.9; filter: drop-shadow(0 8px 6px #2b211870) }

  &[data-presence="dragged"] {
    cursor: grabbing;
    transition: transform 0.05s linear;
    filter: drop-shadow(0 10px 6px #2b211870);

    .halo, .footprint { visibility: hidden }
  }

  &[data-presence="ghost"] {
    .halo { stroke: none }
    .footprint { opacity: 0.55 }
    .dinosaur { opacity: 0.25 }
  }
}

.contested {
  pointer-events: none;

  rect { fill: #d92d2080; stroke: #b42318; stroke-width: 4 }
  path { stroke: white; stroke-width: 9; stroke-linecap: round }
}

.alarm {
  pointer-events: none;

  circle { fill: #d92d20; stroke: white; stroke-width: 4 }
  path { stroke: white; stroke-width: 7; stroke-linecap: round }
}
