/* The desk keeps its height whatever is said, or the scene would shift under a drag. */
.desk {
  grid-area: desk;
  display: grid;
  gap: 0.4rem;
  padding: 0.5rem 1rem 0.7rem;
  border-top: 1px solid var(--border);
  background: var(--card);
}

.notice {
  display: flex;
  align-items: center;
  gap: 0.75rem;
  height: 2.6rem;
  font-size: 1rem;
  font-weight: 500;

  p { margin: 0; line-height: 1.25 }
  button { flex: none }
  &.trouble p { color: var(--destructive) }
}

.tools { display: flex; align-items: center; gap: 0.4rem }

.onward { margin-left: auto; padding-inline: 1.25rem; font-size: 1rem }
.onward.primary:not(:disabled) { box-shadow: 0 0 0 3px #f2c23e }
