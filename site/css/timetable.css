/* The chart has a column for each stretch, which the line, the thumbnails and the rides all share. */
.timetable {
  grid-area: timetable;
  display: flex;
  flex-direction: column;
  gap: 0.5rem;
  padding: 0.9rem 0 0.75rem;
  overflow: hidden auto;
  border-left: 1px solid var(--border);
  background: var(--card);

  > header { display: flex; align-items: baseline; justify-content: space-between; gap: 0.75rem; padding: 0 1rem }
  h2 { margin: 0; font-size: 1.05rem }
  > header p { margin: 0; white-space: nowrap; color: var(--muted-foreground); font-size: 0.85rem }
}

.chart {
  --column: calc(100cqw / var(--stretches));
  position: relative;
  container-type: inline-size;
  margin: 0 1.9rem;

  ol, ul { margin: 0; padding: 0; list-style: none }
  li { margin: 0 }
}

.band {
  position: absolute;
  inset: 3.9rem auto 0 0;
  width: var(--column);
  translate: calc(var(--shown) * 100%);
  border-radius: 0.6rem;
  background: #f2c23e44;
  transition: translate 0.2s;
}

.chart:has(input:focus-visible) .band { outline: 2px solid var(--ring) }

.line-map {
  position: relative;

  input { position: absolute; inset: 0; width: 100%; height: 100%; margin: 0; opacity: 0; cursor: ew-resize; appearance: none; touch-action: pan-y }
  input::-webkit-slider-thumb { appearance: none; width: var(--column); height: 9rem }
  input::-moz-range-thumb { width: var(--column); height: 9rem }
}

.stops {
  display: flex;
  justify-content: space-between;
  height: 3.75rem;
  background: linear-gradient(var(--primary) 0 0) 0 calc(100% - 0.6rem) / 100% 0.3rem no-repeat;

  li { display: flex; flex-direction: column-reverse; align-items: center; gap: 0.2rem; width: 0 }
  span { width: min-content; text-align: center; font-size: 0.72rem; line-height: 1.1; color: var(--muted-foreground) }

  b {
    display: grid;
    place-content: center;
    width: 1.5rem;
    height: 1.5rem;
    border: 3px solid var(--primary);
    border-radius: 50%;
    background: var(--card);
    font-size: 0.75rem;
  }
}

/* The train on the line, which is also the slider's handle. */
.engine {
  position: absolute;
  top: 2.35rem;
  left: calc(var(--at) * var(--column) - 1.1rem);
  display: grid;
  place-content: center;
  width: 2.2rem;
  height: 1.3rem;
  border: 2px solid #7c5812;
  border-radius: 0.3rem 0.8rem 0.8rem 0.3rem;
  background: #f2c23e;
  color: #4a350b;

  svg { width: 1.1rem; height: 1.1rem }
  &:not(.running) { transition: left 0.2s }
}

.thumbnails { display: flex; padding: 0.55rem 0 0.4rem }

.thumbnail {
  width: var(--column);
  max-height: 4.5rem;
  padding: 0 0.3rem;

  .outside { fill: #8aa39b }
  &.shown .outside { fill: #1f6f5c }
  .inside { fill: #fbf1d6 }
  .footprint { --tint: var(--coat) }
}

.chart .rides {
  position: relative;
  display: grid;
  gap: 0.25rem;
  padding: 0.25rem 0 0.4rem;
  border-right: 1px solid var(--border);
  background: linear-gradient(90deg, var(--border) 1px, transparent 0) 0 0 / var(--column);
}

.ride {
  display: flex;
  align-items: center;
  gap: 0.3rem;
  box-sizing: border-box;
  width: calc((var(--leaves) - var(--boards)) * var(--column) - 4px);
  height: clamp(1.9rem, 4.6dvh, 2.6rem);
  margin-left: calc(var(--boards) * var(--column) + 2px);
  padding: 0 0.2rem;
  overflow: hidden;
  border: 2px dashed var(--coat);
  border-radius: 0.55rem;
  background: var(--card);
  font-size: 0.8rem;
  font-weight: 600;

  svg { flex: 0 1 2.6rem; min-width: 0; width: auto; height: 85% }
  &:disabled { opacity: 1 }
  &.seated { border-style: solid; background: color-mix(in srgb, var(--coat) 45%, var(--card)) }
  &.blocked { border-color: #d92d20 }
  &.blocked span::after { content: " !"; color: var(--destructive); font-weight: 800 }
  &[aria-pressed="true"] { box-shadow: 0 0 0 2px var(--foreground) }
}
