/* The scene is a picture of a sunny morning, so it keeps its colors in dark mode. */
.scene {
  display: block;
  width: 100%;
  height: 100%;
  color: #3f9150;
  outline: none;
  user-select: none;
  -webkit-user-select: none;

  text { text-anchor: middle }

  .grass { fill: #a9cc7e }
  .stone { fill: #c5c3ae; stroke: #93927e; stroke-width: 2 }
  .pond { fill: #86c8d8; stroke: #cfdc9c; stroke-width: 12 }
  .lily { fill: #4f9f5a }
  .pawprint { fill: #86ab5e; stroke: #86ab5e; stroke-width: 3; stroke-linejoin: round }
  .flower { fill: #f2b632; stroke: #fffaf0; stroke-width: 9; stroke-dasharray: 4 2.3 }
  .ballast { fill: #b9ae98 }
  .sleepers { stroke: #84664c; stroke-dasharray: 28 44 }
  .rails { stroke: #5d6268; stroke-width: 12 }

  .slab { fill: #ece2cd; stroke: #b9ac92; stroke-width: 4 }
  .joints { fill: none; stroke: #e2d6bd; stroke-width: 2 }
  .edge { stroke: #f2c23e; stroke-width: 10; stroke-dasharray: 44 10 }
  .station-name { fill: #7d6f55; font: 700 27px var(--font-heading); letter-spacing: 0.16em; text-transform: uppercase }
  .ticket { fill: #3c342a; font-size: 21px; font-weight: 700 }
  .ticket tspan { fill: #6b5f4b; font-weight: 500 }

  .shadow { fill: #2b2118; opacity: 0.25 }
  .shell { fill: #1f6f5c; stroke: #123f35; stroke-width: 4 }
  .roof { fill: #2f8670 }
  .vent { fill: #1f6f5c; stroke: #185a4a; stroke-width: 4 }
  .coupling { fill: #33363a }
  .boiler { fill: #17493e }
  .brass { fill: #e2b24a }
  .chimney { fill: #15171a; stroke: #4b4f55; stroke-width: 14 }
  .window { fill: #c8ecf2 }
  .floor { fill: #b9a482 }
  .tile { fill: #8f7b61 }
  .aisle { fill: #fbf1d6; opacity: 0; transition: opacity 0.2s }
  .aisle.lit { opacity: 1 }
  .pot { fill: #4a2f20; stroke: #c9703f; stroke-width: 9 }
  .potted use { color: #58b85a }
  .sill { fill: #fbf1d6 }
  .leaf { fill: #f2b632; stroke: #7c5812; stroke-width: 2.5 }
}

/* A <use> can't see a rule that names its ancestors, so this one stands apart. */
.frond { fill: none; stroke: currentColor; stroke-width: 3.6; stroke-linecap: round }
