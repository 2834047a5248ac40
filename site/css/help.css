.how-to-play {
  width: min(50rem, 100vw - 2rem);
  max-width: none;

  header { display: flex; align-items: center; justify-content: space-between }
  h2 { margin: 0 }
  p { margin: 0.75rem 0 0 }
  .columns { --gap: 2rem }
}

.house-rules {
  display: grid;
  gap: 0.5rem;
  margin: 0;
  padding-left: 1.3rem;
  line-height: 1.35;

  li { margin: 0 }
  li::marker { font-weight: 700 }
}

.timetable .house-rules {
  margin: auto 1rem 0.25rem;
  padding: 0.85rem 1rem 0.85rem 2.1rem;
  border-radius: 0.6rem;
  background: var(--muted);
}

.how-to-play {
  h3 { margin: 1rem 0 0 }
  .wishes { margin: 0; padding: 0; background: none; font-size: inherit }
  .wishes li { margin: 0 }
}
