/* With no aisle to pick out, the whole floor is lit. */
.scene.journey .tile { fill: #fbf1d6 }
.scene.journey .floor { fill: #e6d6b1 }

/* The ending is tomorrow's front page. layouts.css gives it its place and its size. */
.ending {
  rotate: -2deg;
  background: #fffdf4;
  box-shadow: 0 0.6rem 1.8rem #2b211860;
  color: #2b2622;
  font-family: var(--font-heading);
  text-align: center;

  h2 { margin: 0.7rem 0 0.5rem; color: inherit; font: 700 var(--headline-size) / 1.1 var(--font-heading) }
  p { margin: 0 }
  .paper-name { padding-bottom: 0.3rem; border-bottom: 4px double; letter-spacing: 0.14em; text-transform: uppercase }
  .rating { margin-top: 0.3rem; font-size: 1.6em }
  .review { font-size: 0.9em; line-height: 1.3 }

  @media (prefers-reduced-motion: no-preference) { animation: hot-off-the-press 0.7s ease-out }
}

@keyframes hot-off-the-press { from { scale: 0; rotate: -400deg } }
