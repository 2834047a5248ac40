// A set of cells in one word, with a byte for each row, so that a search can try seats quickly.
import ./car { Car }
import ./grid { Cell }

pub type Squares = u32

const columns = 8
const rows = 4

pub fn has_room_for(car: Car) -> Bool { car.width <= columns and car.height <= rows }

pub fn is_in_range(cell: Cell) -> Bool { 0 <= cell.x < columns and 0 <= cell.y < rows }

pub spec fn has(squares: Squares, cell: Cell) -> Bool {
  opaque

  is_in_range(cell) and has_bit32(squares, cell.y * columns + cell.x)
}

pub fn of(cells: [Cell]) -> Squares {
  claim every cell: Cell { has(result, cell) == (is_in_range(cell) and cells.has(cell)) }

  var squares: Squares = 0
  for cell in cells {
    if is_in_range(cell) {
      squares = union(squares, u32(1) << (cell.y * columns + cell.x))
    }
  }

  squares
}

pub proof fn same_cells_are_equal(a: Squares, b: Squares) {
  require every cell: Cell { has(a, cell) == has(b, cell) }
  claim a == b

  prove not overlap(a, ~b) and not overlap(b, ~a)
}

pub fn union(a: Squares, b: Squares) -> Squares {
  claim every cell: Cell { has(result, cell) == (has(a, cell) or has(b, cell)) }

  a | b
}

pub fn common(a: Squares, b: Squares) -> Squares {
  claim every cell: Cell { has(result, cell) == (has(a, cell) and has(b, cell)) }

  a & b
}

pub fn without(a: Squares, b: Squares) -> Squares {
  claim every cell: Cell { has(result, cell) == (has(a, cell) and not has(b, cell)) }

  a & ~b
}

pub fn overlap(a: Squares, b: Squares) -> Bool {
  claim result == any cell: Cell { has(a, cell) and has(b, cell) }

  // If they have any cell in common, the lowest bit is one.
  spec first = Int((a & b).trailing_zeros())
  prove if a & b != 0 {
    has(common(a, b), Cell { x: first % columns, y: first / columns })
  }

  a & b != 0
}

// These squares, and those that touch them.
pub fn grown(squares: Squares) -> Squares {
  claim every from: Cell {
    every to: Cell {
      if has(squares, from) and from.touches(to) and is_in_range(to) { has(result, to) }
    }
  }

  sideways = ((squares & 0x7f7f_7f7f) <<% 1) | ((squares & 0xfefe_fefe) >> 1)
  squares | sideways | (squares <<% columns) | (squares >> columns)
}

// Whether a square of one is side by side with a square of the other.
pub fn touch(a: Squares, b: Squares) -> Bool {
  claim result == any from: Cell {
    any to: Cell { has(a, from) and has(b, to) and from.touches(to) }
  }

  is_left_of(a, b) or is_left_of(b, a) or is_above(a, b) or is_above(b, a)
}

fn is_left_of(a: Squares, b: Squares) -> Bool {
  claim result == any cell: Cell { has(a, cell) and has(b, cell.shifted(1, 0)) }

  overlap(a, (b & 0xfefe_fefe) >> 1)
}

fn is_above(a: Squares, b: Squares) -> Bool {
  claim result == any cell: Cell { has(a, cell) and has(b, cell.shifted(0, 1)) }

  overlap(a, b >> columns)
}

// The free squares that can be walked to from a doormat.
pub fn aisle(doormats: Squares, free: Squares) -> Squares {
  claim every walk: List<Cell> {
    if is_walk(doormats, free, walk) { has(result, walk[walk.size - 1]) }
  }

  var reached: Squares = 0
  loop {
    further = common(union(doormats, grown(reached)), free)
    if further == reached { break }
    reached = further
  }

  prove every walk: List<Cell> {
    if is_walk(doormats, free, walk) { has(reached, walk[walk.size - 1]) }
  } by {
    walks_stay_inside(doormats, free, reached, walk, walk.size - 1)
  }

  reached
}

pub spec fn is_walk(doormats: Squares, free: Squares, walk: [Cell]) -> Bool {
  walk.size > 0
    and has(doormats, walk[0])
    and (every cell in walk { has(free, cell) })
    and (every i in 1..walk.size { walk[i - 1].touches(walk[i]) })
}

// No walk can leave an area that has stopped spreading.
proof fn walks_stay_inside(
  doormats: Squares,
  free: Squares,
  area: Squares,
  walk: [Cell],
  step: Int,
) {
  require is_walk(doormats, free, walk) and 0 <= step < walk.size
  require area == common(union(doormats, grown(area)), free)
  claim has(area, walk[step])

  if step > 0 { walks_stay_inside(doormats, free, area, walk, step - 1) }
}
