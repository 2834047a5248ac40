// The land, the track and the platforms.
import ../rules/plan { Plan }
import ./carriage { Box }
import ./layout { Area }

// The ground repeats after this distance, and is drawn this far to each side of the car.
const repeat = 1440.0
const horizon = 4320.0

// A stem, and pairs of leaflets that are longest in the middle.
const frond: Text = "M 0 0 H 50 "
  + [(14, 5), (20, 7), (26, 8), (32, 8), (38, 6), (44, 4)]
    .map(((x, reach)) => "M {x + 3} {-reach} L {x} 0 L {x + 3} {reach}")
    .join(" ")

// Shapes that the rest of the scene refers to.
pub view Patterns() {
  <defs>
    <g id="fern">
      for i in 0..7 {
        <path class="frond" transform="rotate({i * 51 + 10})" d={frond}/>
      }
    </g>
    <pattern id="undergrowth" width={repeat} height="420" patternUnits="userSpaceOnUse">
      <Undergrowth/>
    </pattern>
    <pattern id="paving" width="120" height="120" patternUnits="userSpaceOnUse">
      <path class="joints" d="M 0 1 H 120 M 0 61 H 120 M 1 0 V 60 M 61 60 V 120"/>
    </pattern>
  </defs>
}

// Each is x, y and size.
const ferns = [
  (80, 310, 1.1), (160, 350, 0.6), (400, 330, 0.8), (610, 290, 1.4), (250, 170, 1.6),
  (500, 90, 1.0), (70, 70, 0.8), (850, 340, 1.0), (790, 80, 1.2), (1130, 310, 1.5),
  (1240, 355, 0.7), (1370, 90, 1.1),
]

const flowers = [
  (30, 200), (330, 60), (356, 84), (470, 230), (720, 330), (746, 356), (980, 350), (1310, 300),
  (1200, 40),
]

view Undergrowth() {
  <rect class="grass" width={repeat} height="420"/>
  <path
    class="pond"
    d="M 880 170 q 0 -80 110 -84 q 70 -30 140 20 q 60 50 -10 96 q -50 50 -140 36 q -100 0 -100 -68 z"
  />
  <path
    class="lily"
    d="M 970 150 l 20 -8 a 21 21 0 1 0 0 16 z M 1070 170 l -6 14 a 15 15 0 1 1 12 0 z"
  />
  <path
    class="stone"
    d="M 270 340 q 4 -20 26 -16 q 22 8 12 26 q -26 10 -38 -10 z M 640 120 q 14 -22 36 -6 q 8 22 -14 26 q -22 0 -22 -20 z"
  />
  for step in 0..5 {
    <path
      class="pawprint"
      d="M {1210 + step * 44} {180 + step % 2 * 26} q 0 -8 8 -9 l 16 -7 l -7 11 l 14 5 l -14 5 l 7 11 l -16 -7 q -8 -1 -8 -9 z"
    />
  }
  for (x, y) in flowers key x { <circle class="flower" cx={x} cy={y} r="5"/> }
  for (x, y, size) in ferns key x {
    <use href="#fern" transform="translate({x} {y}) rotate({x}) scale({size})"/>
  }
}

// `distance` is how far the train has come, which slides the ground back under it.
pub view Ground(plan: Plan, distance: F64) {
  live bed = Area { ..layout.floor(plan.car).grown(34.0), left: -horizon, width: 2.0 * horizon }
  live rails =
    "M {-horizon} {@bed.top + 90.0} H {horizon} M {-horizon} {@bed.bottom() - 90.0} H {horizon}"

  <g transform="translate({-(distance - (distance / repeat).floor() * repeat)} 0)">
    <rect fill="url(#undergrowth)" x={-horizon} y="-1200" width={2.0 * horizon} height="3200"/>
    <Box class="ballast" area={@bed}/>
    <path
      class="sleepers"
      stroke-width={@bed.height - 60.0}
      d="M {-horizon} {@bed.middle().y} H {horizon}"
    />
    <path class="rails" d={@rails}/>
  </g>
}

// A platform as it is when the train stands at it. `name` is painted along its edge.
pub view Platform(plan: Plan, name: Str) {
  live floor = layout.floor(plan.car)
  live slab = Area {
    left: @floor.left - 700.0,
    top: @floor.bottom() + 30.0,
    width: @floor.width + 1400.0,
    height: 1200.0,
  }

  <g class="platform">
    <Box class="slab" area={@slab} rx="12"/>
    <Box fill="url(#paving)" area={@slab}/>
    <path class="edge" d="M {@slab.left + 14.0} {@slab.top + 14.0} H {@slab.right() - 14.0}"/>
    <text class="station-name" x={@floor.middle().x} y={@slab.top + 54.0}>{name}</text>
  </g>
}
