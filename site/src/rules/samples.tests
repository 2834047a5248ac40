// Short ways to write seats and passengers in tests.
import ./grid { Cell, Facing }
import ./passenger { Passenger, Ride, Seat }
import ./species { Species }

pub fn seat_at(x: Int, y: Int, facing: Facing = :east) -> Seat {
  Seat { pivot: Cell { x, y }, facing }
}

pub fn commuter(species: Species, boards: Int, leaves: Int) -> Passenger {
  Passenger { species, ride: Ride { boards, leaves } }
}

// A solution to the first train that misses its one wish, which is Val's for a corner.
pub const misses_the_corner: List<Seat?> = [
  seat_at(4, 1, facing: :west),
  seat_at(2, 0, facing: :south),
  seat_at(0, 1, facing: :south),
  seat_at(3, 0, facing: :west),
]

// Terry and Val on the first train, with Val in her corner, and the codes that links have for them.
pub const the_pair: List<Seat?> = [seat_at(4, 1, facing: :west), seat_at(0, 2), none, none]
pub const code_of_the_pair = "n52w13e------15039399"
pub const hinted_code_of_the_pair = "h52w13e------b5e64c44"

// This is of a solution to the first train that was found by hand, and grants its wish.
pub const code_of_a_solution = "n52w13e21w42sb45d5c00"
