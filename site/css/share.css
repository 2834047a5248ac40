.uncopied {
  header { display: flex; align-items: center; justify-content: space-between }
  h2 { margin: 0 }
  p { margin: 0.25rem 0 0.75rem }

  /* The link wraps, so that all of it shows. */
  textarea { width: 100%; word-break: break-all; resize: none }
}
