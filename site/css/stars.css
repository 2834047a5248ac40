.rating {
  display: inline-flex;

  svg { width: 1.1em; height: 1.1em }
  .won { color: #a8760a; fill: #f2c23e }
  .unwon { color: #8d8575 }
}

/* The departure board has room for only those that have been won. */
.rating.best {
  svg { width: 0.75rem; height: 0.75rem }
  .won { color: inherit; fill: currentColor }
  .unwon { display: none }
}

.notice .forecast { display: grid; flex: none; justify-items: center; margin-left: auto; font-size: 0.72rem; line-height: 1.3 }
.forecast .rating { font-size: 0.95rem }
