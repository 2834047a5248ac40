// Draws a dinosaur at the origin, facing east. Its colors and its fidgets are in css/dinosaur.css.
import ../rules/grid { Cell }
import ../rules/species { Species }
import ./anatomy { Anatomy }
import ./head { Head, Mood }
import ./point { Pose, middle_of }

pub view Dinosaur(species: Species, mood: Mood = :calm) {
  live body = anatomy.of(species)

  <g class="dinosaur coat-{species.name}" data-mood={mood} style.--who={Int(species)}>
    <Feet body={@body}/>
    <Underneath species={species} body={@body}/>
    <path class="skin" d={@body.outline(1.0)}/>
    <path class="sheen" d={@body.outline(0.55)}/>
    <Markings species={species} body={@body}/>
    <g transform={@body.head.transform()}><Head species={species} mood={mood}/></g>
  </g>
}

// The cells as one rounded shape, which shows exactly how much floor someone takes.
pub view Footprint(cells: List<Cell>, ...path) {<path d={tiles(cells)} .../>}

// Each cell is a small square, with a bridge to each neighbor. A thick stroke rounds them off.
fn tiles(cells: [Cell]) -> Text {
  var path = ""
  for cell in cells {
    (right, below) = (cells.has(cell.shifted(1, 0)), cells.has(cell.shifted(0, 1)))
    corner = "M {middle_of(cell).pair()} m -32 -32"
    path.add("{corner} h 64 v 64 h -64 z ")
    if right { path.add("{corner} h 164 v 64 h -164 z ") }
    if below { path.add("{corner} h 64 v 164 h -64 z ") }
    if right and below and cells.has(cell.shifted(1, 1)) {
      path.add("{corner} h 164 v 164 h -164 z ")
    }
  }

  path
}

view Feet(body: Anatomy) {
  for i, hip in body.hips key i {
    for side in [-1, 1] {
      flank = body.spot(hip, F64(side))
      <g transform={Pose { at: flank.at, degrees: flank.degrees + F64(side) * 32.0 }.transform()}>
        <g class="foot" class.left={(side < 0) == (i == 0)}>
          <path class="horn" d="M 15 -8 l 10 1 l -7 5 l 9 2 l -9 2 l 7 5 l -10 1 z"/>
          <ellipse class="shade" rx="20" ry="12"/>
        </g>
      </g>
    }
  }
}

// One shape at each of several places on the body.
view Row(poses: List<Pose>, d: Literal, ...g) {
  <g ...>
    for i, pose in poses key i { <path transform={pose.transform()} d={d}/> }
  </g>
}

const left_spike: Literal = "M -7 4 L -5 -13 L 7 4 Z"
const right_spike: Literal = "M -7 -4 L -5 13 L 7 -4 Z"
const spot: Literal = "M -6 0 a 6 5 0 1 0 12 0 a 6 5 0 1 0 -12 0"
const stripe: Literal = "M -9 -26 Q 9 0 -9 26 Q -2 0 -9 -26 Z"
const diamond: Literal = "M -11 0 L 0 -6 L 11 0 L 0 6 Z"

// Whatever sticks out from under the body.
view Underneath(species: Species, body: Anatomy) {
  match species {
    :pteranodon => {
      for side in [-1, 1] {
        <g transform="scale(1 {side})">
          <path
            class="trim"
            d="M 16 10 L 36 62 Q 26 116 -24 142 Q -8 112 -28 92 Q -12 70 -36 50 Q -22 34 -30 8 Z"
          />
          <path class="crease" d="M 34 62 L -26 92 M 34 62 L -34 50"/>
          <path class="skin" d="M 4 16 L 27 62 Q 20 110 -24 142 Q 34 120 42 60 L 22 10 Z"/>
        </g>
      }
    }
    :stegosaurus => {
      <path
        class="horn"
        d="M -128 4 l -10 -38 l 22 38 z M -108 8 l -2 -42 l 15 42 z M -128 8 l -12 34 l 24 -32 z M -108 12 l -4 32 l 17 -30 z"
      />
      for (x, y, degrees) in [(-6, -44, -18), (106, -44, 18), (29, -62, -7), (71, -62, 7)] key x {
        <path
          class="trim"
          transform="translate({x} {y}) rotate({degrees})"
          d="M -13 16 L -24 -42 L 0 -78 L 24 -42 L 13 16 Z"
        />
      }
    }
    :kentrosaurus => {
      <path
        class="horn"
        d="M -14 -26 Q 4 -84 -14 -142 Q 30 -92 18 -24 Z M -14 26 Q 4 84 -14 142 Q 30 92 18 24 Z"
      />
      for x in [-222, -188, -154, -120] {
        <path class="horn" transform="translate({x} 0)" d="M -4 0 L -20 -40 L 12 0 L -20 40 Z"/>
      }
    }
    :ankylosaurus => {
      <Row class="horn" poses={body.row(0.3, 0.78, 8, -1.0)} d={left_spike}/>
      <Row class="horn" poses={body.row(0.3, 0.78, 8, 1.0)} d={right_spike}/>
    }
    :tyrannosaurus => <path
      class="shade"
      d="M 104 -26 l 14 -18 l 16 2 l -6 4 l 6 5 l -13 0 l -6 12 z M 104 26 l 14 18 l 16 -2 l -6 -4 l 6 -5 l -13 0 l -6 -12 z"
    />
    :velociraptor => <path
      class="trim"
      d="M 56 -16 l -6 -28 l -8 12 l -10 -10 l -2 18 z M 56 18 l -6 27 l -8 -11 l -10 10 l -2 -18 z M -12 -144 l -16 30 l 16 -2 l -6 22 l 18 -6 l 22 4 l -10 -18 l 12 -8 z"
    />
    else => {}
  }
}

// Whatever lies along the back.
view Markings(species: Species, body: Anatomy) {
  match species {
    :tyrannosaurus | :velociraptor | :parasaurolophus | :compsognathus => <Row
      class="marking"
      poses={body.row(0.2, 0.76, 8, 0.0)}
      d={stripe}
    />
    :ankylosaurus => {
      <Row class="trim" poses={body.row(0.3, 0.76, 7, -0.42)} d={spot}/>
      <Row class="trim" poses={body.row(0.3, 0.76, 7, 0.42)} d={spot}/>
      <path class="trim" d="M -100 -132 c 44 -14 44 62 0 48 c -44 14 -44 -62 0 -48 z v 48"/>
    }
    :stegosaurus | :kentrosaurus => <Row
      class="trim"
      poses={body.row(0.22, 0.8, 7, 0.0)}
      d={diamond}
    />
    else => {
      <Row class="marking" poses={body.row(0.3, 0.7, 5, -0.35)} d={spot}/>
      <Row class="marking" poses={body.row(0.35, 0.75, 5, 0.35)} d={spot}/>
    }
  }
}
