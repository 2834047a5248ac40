.uncopied {
  header { display: flex; align-items: center; justify-content: space-between }
  h2 { margin: 0 }
  p { margin: 0.25rem 0 0.75rem }

  /* The link wraps, so that all of it shows. */
  textarea { width: 100%; word-break: break-all; resize: none }
}

.hint-warning {
  display: flex;
  align-items: center;
  margin-inline: 0.5rem;
  padding: 0.2rem 0 0.2rem 0.6rem;
  border: 1px solid #f2c23e;
  border-radius: 0.5rem;
  background: #f2c23e44;
  font-size: 0.85rem;
  line-height: 1.2;

  p { flex: 1; margin: 0 }
  button { flex: none }
}
