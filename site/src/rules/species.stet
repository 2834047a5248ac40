// The shapes that commuters come in.
import ./grid { Cell }

// A sketch has a word for each row. `#` is part of the dinosaur, and so is `O`, which it turns
// about.
pub table Species    | label: Str           | sketch: Str {
  compsognathus      | "Compsognathus"      | "O#"
  velociraptor       | "Velociraptor"       | "#. O#"
  pachycephalosaurus | "Pachycephalosaurus" | "#O#"
  triceratops        | "Triceratops"        | "O# ##"
  parasaurolophus    | "Parasaurolophus"    | "##. .O#"
  pteranodon         | "Pteranodon"         | "#. O# #."
  gallimimus         | "Gallimimus"         | "..# #O#"
  ankylosaurus       | "Ankylosaurus"       | "#.# #O#"
  tyrannosaurus      | "Tyrannosaurus"      | "#.. #.. O##"
  stegosaurus        | "Stegosaurus"        | ".##. #O##"
  kentrosaurus       | "Kentrosaurus"       | "..#. ##O# ..#."
  diplodocus         | "Diplodocus"         | "#... #O## ...#"
  brachiosaurus      | "Brachiosaurus"      | "##.# #O##"
}

const shapes: List<List<Cell>> = Species.all.map(species => read_sketch(species.sketch))

// The cells that it covers when it faces east, with its pivot at the origin.
pub fn Species.shape(self) -> [Cell] { shapes[Int(self)] }

fn read_sketch(sketch: Str) -> List<Cell> {
  var cells = List<Cell>(), pivot = Cell { x: 0, y: 0 }
  for y, row in sketch.words().list() {
    for x, mark in row.bytes {
      if mark != '.' { cells.push(Cell { x, y }) }
      if mark == 'O' { pivot = Cell { x, y } }
    }
  }

  cells.map(cell => cell.shifted(-pivot.x, -pivot.y))
}

test "every species is in one piece, and covers its own pivot" {
  for species in Species.all {
    var joined: List<Cell> = [Cell { x: 0, y: 0 }]
    for _ in species.shape() {
      joined = species.shape().filter(cell => joined.any(it => it == cell or it.touches(cell)))
    }

    expect joined == species.shape() and joined.has(Cell { x: 0, y: 0 })
  }
}
