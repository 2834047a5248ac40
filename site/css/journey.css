/* With no aisle to pick out, the whole floor is lit. */
.scene.journey .tile { fill: #fbf1d6 }
.scene.journey .floor { fill: #e6d6b1 }

/* The ending is tomorrow's front page, which lands on the empty car, or mid-scene if that's low. */
.ending {
  position: absolute;
  top: clamp(36%, 11rem, 50%);
  left: 50%;
  width: min(25rem, 88%);
  padding: 0.8rem 1.4rem 1.2rem;
  translate: -50% -50%;
  rotate: -2deg;
  background: #fffdf4;
  box-shadow: 0 0.6rem 1.8rem #2b211860;
  color: #2b2622;
  font-family: var(--font-heading);
  text-align: center;

  h2 { margin: 0.7rem 0 0.5rem; color: inherit; font: 700 clamp(1.2rem, 4.5vw, 1.7rem) / 1.1 var(--font-heading) }
  p { margin: 0 }
  .paper-name { padding-bottom: 0.3rem; border-bottom: 4px double; letter-spacing: 0.14em; text-transform: uppercase }

  @media (orientation: landscape) and (max-height: 36rem) {
    font-size: 0.88rem;

    h2 { font-size: 1.2rem }
  }

  @media (prefers-reduced-motion: no-preference) { animation: hot-off-the-press 0.7s ease-out }
}

@keyframes hot-off-the-press { from { scale: 0; rotate: -400deg } }
