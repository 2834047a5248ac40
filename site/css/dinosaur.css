/* Each regular has a coat and a trim, which also color its footprint and its ride. */
.coat-compsognathus { --coat: #c3d938; --trim: #f4f9b8 }
.coat-velociraptor { --coat: #f58b3c; --trim: #3fb6b2 }
.coat-pachycephalosaurus { --coat: #c79a6b; --trim: #f6d9b8 }
.coat-triceratops { --coat: #35b8b0; --trim: #ffb45e }
.coat-parasaurolophus { --coat: #f6c634; --trim: #ef6a4c }
.coat-pteranodon { --coat: #d667c4; --trim: #f8c1ea }
.coat-gallimimus { --coat: #ffa3b5; --trim: #fff0d6 }
.coat-ankylosaurus { --coat: #8d9bb0; --trim: #e3cf9f }
.coat-tyrannosaurus { --coat: #e8594f; --trim: #ffd9a8 }
.coat-stegosaurus { --coat: #58b45a; --trim: #ff9457 }
.coat-kentrosaurus { --coat: #5b82e6; --trim: #ffd95e }
.coat-diplodocus { --coat: #7fcdf2; --trim: #e6f7ff }
.coat-brachiosaurus { --coat: #a184e8; --trim: #eadfff }

.footprint {
  --tint: color-mix(in srgb, var(--coat) 48%, white);
  fill: var(--tint);
  stroke: var(--tint);
  stroke-width: 29;
  stroke-linejoin: round;
}

.dinosaur {
  --ink: color-mix(in srgb, var(--coat) 28%, #1d1520);
  stroke: var(--ink);
  stroke-width: 3;
  stroke-linejoin: round;
  stroke-linecap: round;

  .skin { fill: var(--coat); stroke-width: 7; paint-order: stroke }
  .sheen { fill: white; opacity: 0.16; stroke: none }
  .shade { fill: color-mix(in srgb, var(--coat) 80%, #1d1520) }
  .marking { fill: var(--ink); opacity: 0.28; stroke: none }
  .trim { fill: var(--trim) }
  .horn { fill: #fff6df; stroke-width: 2.5 }
  .crease { fill: none; opacity: 0.35; stroke-width: 2 }
  .line { fill: none }
  .eye, .collar { fill: white; stroke-width: 2 }
  .pupils { fill: #221a22; stroke: none }
  .tie { fill: #b3263a; stroke-width: 2 }
  .hat { fill: #34303c; stroke: #17141c }
  .crown { fill: #4a4556 }
  .glasses { fill: #ffffff80; stroke: #3a2a20; stroke-width: 3.5 }
  .mouth { fill: #5a1a2a }
  .tongue { fill: #ff8a9b; stroke: none }
  .snore { fill: #d9f3ffc0; stroke: #6fb6d6; stroke-width: 2 }
  .paper { fill: #fffdf4; stroke: #57504a; stroke-width: 2 }
  .headline { stroke: #2b2622; stroke-width: 7; stroke-linecap: butt }
  .print { stroke: #a39b90; stroke-width: 2.5; stroke-linecap: butt }
  .comet { fill: #f0803c; stroke: none }
}

/* Fidgets. Each part moves about the origin of the group that it's drawn in. */
@media (prefers-reduced-motion: no-preference) {
  :is(.actor, .figure) .dinosaur {
    .eyes { animation: blink 5s calc(var(--who) * -1.3s) infinite }
    .yawn { transform-origin: 24px 0; animation: yawn 1.6s ease-in-out both }
    .newspaper { transform-origin: 40px 0; animation: unfold 0.5s ease-out }
    .snore { transform-origin: 32px 6px; animation: snore 1.1s ease-in-out alternate infinite }

    &[data-mood="walking"] .foot { animation: step 0.18s alternate infinite }
    &[data-mood="walking"] .foot.left { animation-direction: alternate-reverse }
    &[data-mood="reading"] .pupils { animation: read 1.3s infinite }
    &[data-mood="yawning"] .head { animation: stretch 1.6s ease-in-out }
  }
}

@keyframes blink { 0%, 95%, 100% { scale: 1 } 97.5% { scale: 0.1 1 } }
@keyframes yawn { 0%, 100% { scale: 0.15 0.6 } 35%, 75% { scale: 1.2 } }
@keyframes stretch { 35%, 75% { scale: 1.25 } }
@keyframes unfold { from { scale: 0.6 0.1 } }
@keyframes snore { from { scale: 0.2 } }
@keyframes step { from { translate: -8px } to { translate: 10px } }
@keyframes read { 0%, 100% { translate: 1px 3px } 80% { translate: 1px -3px } }
