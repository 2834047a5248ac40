// Works out which seat the player means.
import ./car { Car }
import ./grid { Cell, Facing }
import ./passenger { Seat }
import ./plan { Plan }
import ./species { Species }

// Slides a seat in from the walls, as far as the shape allows.
pub fn kept_inside(car: Car, species: Species, seat: Seat) -> Seat {
  cells = seat.cells(species)
  seat.shifted(
    push_in(cells.map(it => it.x), car.width),
    push_in(cells.map(it => it.y), car.height),
  )
}

fn push_in(positions: [Int], room: Int) -> Int {
  (low, high) = (positions.min() else 0, positions.max() else 0)
  max(-low, min(0, room - 1 - high))
}

// A quarter turn that leaves the same part of the body on `cell`.
pub fn turned_about(seat: Seat, cell: Cell) -> Seat {
  arm = seat.pivot.shifted(-cell.x, -cell.y).facing(:south)
  Seat { ..seat.turned(), pivot: cell.shifted(arm.x, arm.y) }
}

// A seat that covers `cell`. It's a free one if there is one, and has its pivot as near as it can.
pub fn seat_over(plan: Plan, who: Int, cell: Cell, facing: Facing) -> Seat {
  species = plan.passengers[who].species
  parts =
    species.shape().sorted_by(part => part.x.abs() + part.y.abs()).map(part => part.facing(facing))
  choices = parts.map(part => Seat { pivot: cell.shifted(-part.x, -part.y), facing })
  choices.first_where(seat => plan.refusal(who, seat) is none)
    else kept_inside(plan.car, species, choices[0])
}
