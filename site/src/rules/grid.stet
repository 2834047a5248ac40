// Squares of floor, and quarter turns. x runs along the car, and y runs down toward the platform.
import json { Json }

pub data Cell { x: Int, y: Int }
pub Cell is Json

// Two cells touch if they share a side. A corner isn't enough.
pub fn Cell.touches(self, other: Cell) -> Bool {
  claim result == ((@x - other.x).abs() + (@y - other.y).abs() == 1)

  (@x == other.x and are_consecutive(@y, other.y))
    or (@y == other.y and are_consecutive(@x, other.x))
}

fn are_consecutive(a: Int, b: Int) -> Bool { a != b and min(a, b) + 1 == max(a, b) }

pub fn Cell.neighbors(self) -> List<Cell> {
  claim every other: Cell { result.has(other) == @touches(other) }

  [@shifted(0, -1), @shifted(-1, 0), @shifted(1, 0), @shifted(0, 1)]
}

pub fn Cell.shifted(self, across: Int, down: Int) -> Cell { Cell { x: @x + across, y: @y + down } }

// A shape is described facing east, and is turned clockwise from there.
pub type Facing = east | south | west | north
pub Facing is Json

pub table Facing.turned(self) -> Facing {
  :east  => :south
  :south => :west
  :west  => :north
  :north => :east
}

// Turns this cell about the origin.
pub fn Cell.facing(self, facing: Facing) -> Cell {
  match facing {
    :east => self
    :south => Cell { x: -@y, y: @x }
    :west => Cell { x: -@x, y: -@y }
    :north => Cell { x: @y, y: -@x }
  }
}
