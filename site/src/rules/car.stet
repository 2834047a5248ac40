// The floor plan of the car.
import ./grid { Cell }

// The doors are all on the platform's side, and `doors` has the column of each. Nobody can sit on
// a potted fern, or walk through one.
pub data Car { width: Int, height: Int, doors: List<Int>, ferns: List<Cell> = [] }
  where width > 0 and height > 0

pub fn Car.contains(self, cell: Cell) -> Bool { 0 <= cell.x < @width and 0 <= cell.y < @height }

pub fn Car.has_floor(self, cell: Cell) -> Bool { @contains(cell) and not @ferns.has(cell) }

// The cells that are just inside the doors.
pub fn Car.doormats(self) -> List<Cell> { @doors.map(x => Cell { x, y: @height - 1 }) }

pub fn Car.corners(self) -> List<Cell> {
  (right, bottom) = (@width - 1, @height - 1)
  [
    Cell { x: 0, y: 0 },
    Cell { x: right, y: 0 },
    Cell { x: 0, y: bottom },
    Cell { x: right, y: bottom },
  ]
}

pub fn Car.floor(self) -> List<Cell> {
  claim every cell: Cell { result.has(cell) == @has_floor(cell) }

  var cells = List<Cell>()
  for y in 0..@height {
    for x in 0..@width {
      if @has_floor(Cell { x, y }) { cells.push(Cell { x, y }) }
    }
  }

  cells
}
