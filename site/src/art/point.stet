// Positions in the picture, where a cell is 100 units across.
import math { tau }
import ../rules/grid { Cell }

pub const cell_size = 100.0

pub data Point { x: F64, y: F64 }

// A cell's middle is at its coordinates, so the car's first cell is centered on the origin.
pub fn middle_of(cell: Cell) -> Point {
  Point { x: F64(cell.x) * cell_size, y: F64(cell.y) * cell_size }
}

pub fn Point.cell(self) -> Cell {
  Cell {
    x: (@x / cell_size).round().to_int_clamped(-1000, 1000),
    y: (@y / cell_size).round().to_int_clamped(-1000, 1000),
  }
}

pub fn Point.plus(self, other: Point) -> Point { Point { x: @x + other.x, y: @y + other.y } }

pub fn Point.minus(self, other: Point) -> Point { Point { x: @x - other.x, y: @y - other.y } }

pub fn Point.times(self, factor: F64) -> Point { Point { x: @x * factor, y: @y * factor } }

pub fn Point.toward(self, other: Point, part: F64) -> Point { @plus(other.minus(self).times(part)) }

pub fn Point.length(self) -> F64 { (@x * @x + @y * @y).sqrt() }

// The direction in degrees, clockwise from east.
pub fn Point.heading(self) -> F64 { @y.atan2(@x) * 360.0 / tau }

pub fn Point.rotated(self, degrees: F64) -> Point {
  (sine, cosine) = ((degrees * tau / 360.0).sin(), (degrees * tau / 360.0).cos())
  Point { x: @x * cosine - @y * sine, y: @x * sine + @y * cosine }
}

// The two numbers, as a path has them.
pub fn Point.pair(self) -> Text { "{@x.to_fixed(1)} {@y.to_fixed(1)}" }

// Where something is drawn, which way it points and how large it is.
pub data Pose { at: Point, degrees: F64 = 0.0, scale: F64 = 1.0 }

pub fn Pose.transform(self) -> Text {
  "translate({@at.pair()}) rotate({@degrees.to_fixed(1)}) scale({@scale.to_fixed(3)})"
}

// Where the pose sends one unit east, which gives both its turn and its scale.
pub fn Pose.x_axis(self) -> Point { Point { x: @scale, y: 0.0 }.rotated(@degrees) }

// Goes from 0 to 1 as `part` does, starting and stopping gently.
pub fn eased(part: F64) -> F64 {
  inside = part.clamp(0.0, 1.0)
  inside * inside * (3.0 - 2.0 * inside)
}
