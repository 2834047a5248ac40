// Short ways to write seats and passengers in tests, and samples from the first train.
import ./grid { Cell, Facing }
import ./passenger { Passenger, Ride, Seat }
import ./service { Train }
import ./species { Species }

pub fn seat_at(x: Int, y: Int, facing: Facing = :east) -> Seat {
  Seat { pivot: Cell { x, y }, facing }
}

pub fn commuter(species: Species, boards: Int, leaves: Int) -> Passenger {
  Passenger { species, ride: Ride { boards, leaves } }
}

// The first train is 5 cells by 3, with a door under column 2, and has these commuters:
//   Terry A→B   Val A→B   Percy A→C   Hank B→C
//   #.          #.        ##.         #.#
//   O#          O#        .O#         #O#
//   #.
pub const first = Train { service: :dawn, day: 1 }

// A solution to the first train that misses its one wish, which is Val's for a corner.
pub const misses_the_corner: List<Seat?> = [
  seat_at(4, 1, facing: :west),
  seat_at(2, 0, facing: :south),
  seat_at(0, 1, facing: :south),
  seat_at(3, 0, facing: :west),
]

// Terry and Val on the first train, with Val in her corner, and the codes that links have for them.
pub const the_pair: List<Seat?> = [seat_at(4, 1, facing: :west), seat_at(0, 2), none, none]
pub const code_of_the_pair = "n52w13e------15039399"
pub const hinted_code_of_the_pair = "h52w13e------b5e64c44"

pub const plain_link = "/?train=dawn&day=1"
pub const link_to_the_pair = "{plain_link}&s={code_of_the_pair}"
pub const hinted_link_to_the_pair = "{plain_link}&s={hinted_code_of_the_pair}"

// This solution grants Val's wish.
pub const link_to_a_solution = "{plain_link}&s=n52w13e21w42sb45d5c00"
pub const hinted_link_to_a_solution = "{plain_link}&s=h52w13e21w42s14b883dd"
