// The line's regulars. There's one of each species, so each has a name as well as a shape.
import ./grid { Cell }

// A sketch has a word for each row. `#` is part of the dinosaur, and so is `O`, which it turns
// about.
pub table Species    | commuter: Str | label: Str           | sketch: Str {
  compsognathus      | "Pip"         | "Compsognathus"      | "O#"
  velociraptor       | "Val"         | "Velociraptor"       | "#. O#"
  pachycephalosaurus | "Boris"       | "Pachycephalosaurus" | "#O#"
  triceratops        | "Trish"       | "Triceratops"        | "O# ##"
  parasaurolophus    | "Percy"       | "Parasaurolophus"    | "##. .O#"
  pteranodon         | "Terry"       | "Pteranodon"         | "#. O# #."
  gallimimus         | "Gail"        | "Gallimimus"         | "..# #O#"
  ankylosaurus       | "Hank"        | "Ankylosaurus"       | "#.# #O#"
  tyrannosaurus      | "Rex"         | "Tyrannosaurus"      | "#.. #.. O##"
  stegosaurus        | "Stella"      | "Stegosaurus"        | ".##. #O##"
  kentrosaurus       | "Ken"         | "Kentrosaurus"       | "..#. ##O# ..#."
  diplodocus         | "Dot"         | "Diplodocus"         | "#... #O## ...#"
  brachiosaurus      | "Brenda"      | "Brachiosaurus"      | "##.# #O##"
}

const shapes: List<List<Cell>> = Species.all.map(species => read_sketch(species.sketch))

// The cells that it covers when it faces east, with its pivot at the origin.
pub fn Species.shape(self) -> [Cell] {
  claim result.has(Cell { x: 0, y: 0 })

  shapes[Int(self)]
}

fn read_sketch(sketch: Str) -> List<Cell> {
  var cells = List<Cell>(), pivot = Cell { x: 0, y: 0 }
  for y, row in sketch.words().list() {
    for x, mark in row.bytes {
      if mark != '.' { cells.push(Cell { x, y }) }
      if mark == 'O' { pivot = Cell { x, y } }
    }
  }

  cells.map(cell => cell.shifted(-pivot.x, -pivot.y))
}

test "every species is in one piece, and covers its own pivot" {
  for species in Species.all {
    var joined: List<Cell> = [Cell { x: 0, y: 0 }]
    for _ in species.shape() {
      joined = species.shape().filter(cell => joined.any(it => it == cell or it.touches(cell)))
    }

    expect joined == species.shape() and joined.has(Cell { x: 0, y: 0 })
  }
}
