// Looks for good seats, for the generator and for hints. The generator's search doesn't have to be
// trusted, since `try_seat` decides whether a seat may be taken.
import ./access { nobody_is_boxed_in, reaches_a_door }
import ./grid { Cell, Facing }
import ./passenger { Ride, Seat }
import ./plan { Plan, is_moved }
import ./species { Species }

// The seats that are free for this passenger's whole ride. It has to be on the platform.
pub fn open_seats(plan: Plan, who: Int) -> List<Seat> {
  require 0 <= who < plan.passengers.size
  spec hopeful = plan.passengers[who]
  claim every seat: Seat {
    if seat.cells(hopeful.species) returns cells {
      if (every cell in cells { is_free(plan, hopeful.ride, cell) }) { result.has(seat) }
    }
  }

  passenger = plan.passengers[who]
  floor = free_floor(plan, passenger.ride)
  var seats = List<Seat>()
  for pivot in floor {
    invariant every seat: Seat {
      if lies_on(floor, passenger.species, seat)
          and floor.has(seat.pivot)
          and not _rest.has(seat.pivot) {
        seats.has(seat)
      }
    }

    spec earlier = seats
    for at, facing in Facing.all {
      invariant every seat in earlier { seats.has(seat) }
      invariant every done in Facing.all[..at] {
        if lies_on(floor, passenger.species, Seat { pivot, facing: done }) {
          seats.has(Seat { pivot, facing: done })
        }
      }

      fits = passenger.species.shape()
        .all(cell => floor.has(cell.facing(facing).shifted(pivot.x, pivot.y)))
      prove if lies_on(floor, passenger.species, Seat { pivot, facing }) { fits }
      if fits { seats.push(Seat { pivot, facing }) }
    }
  }

  prove every seat: Seat {
    if lies_on(floor, passenger.species, seat) { floor.has(seat.pivot) }
  }

  seats
}

// Nobody has this square of floor for any part of this ride.
pub spec fn is_free(plan: Plan, ride: Ride, cell: Cell) -> Bool {
  plan.car.has_floor(cell)
    and every other in plan.passengers { not (other.ride.meets(ride) and other.cells().has(cell)) }
}

spec fn lies_on(floor: Set<Cell>, species: Species, seat: Seat) -> Bool {
  seat.cells(species) returns _ and every cell in seat.cells(species) { floor.has(cell) }
}

// Puts first the seats that hug the walls and the neighbors, as those waste the least floor.
pub fn snuggest_first(plan: Plan, who: Int, seats: [Seat]) -> List<Seat> {
  passenger = plan.passengers[who]
  floor = free_floor(plan, passenger.ride)
  var gaps = seats.map(
    seat => (
      seat.cells(passenger.species).sum(cell => cell.neighbors().count(it => floor.has(it))),
      seat,
    )
  )
  gaps.sort_by(((gap, _)) => gap)
  gaps.map(((_, seat)) => seat)
}

// Takes the seat if it's free and boxes nobody in. Otherwise the passenger ends up on the platform.
pub fn try_seat(edit plan: Plan, who: Int, seat: Seat) -> Bool {
  require 0 <= who < plan.passengers.size
  claim is_moved(old plan, plan, who, if result { some(seat) } else { none })
  claim if nobody_is_boxed_in(old plan) { nobody_is_boxed_in(plan) }

  // It refuses no seat that keeps both rules.
  claim every moved: Plan {
    if is_moved(old plan, moved, who, seat) and nobody_is_boxed_in(moved) { result }
  }

  has_sat = plan.seat(who, seat)
  prove every moved: Plan {
    if is_moved(old plan, moved, who, seat) { has_sat and moved == plan }
  }

  if has_sat and is_clear_along(plan, plan.passengers[who].ride) {
    proof its_own_ride_is_enough(old plan, plan, who, seat)
    return true
  }

  plan.unseat(who)
  proof access.only_sitting_boxes_in(old plan, plan)
  false
}

fn free_floor(plan: Plan, ride: Ride) -> Set<Cell> {
  claim every cell: Cell {
    if is_free(plan, ride, cell) { result.has(cell) }
  }

  taken = Set.of(plan.passengers.filter(it => it.ride.meets(ride)).flat_map(it => it.cells()))
  Set.of(plan.car.floor().filter(cell => not taken.has(cell)))
}

// Everyone who's seated, and has to get on or off along this stretch, can.
spec fn is_clear(plan: Plan, stretch: Int) -> Bool {
  every passenger in plan.passengers {
    if passenger.seat is not none
        and (stretch == passenger.ride.boards or stretch == passenger.ride.leaves - 1) {
      reaches_a_door(plan, passenger, stretch)
    }
  }
}

// A newcomer can only be in the way along its own ride, so this is quicker than checking everyone.
fn is_clear_along(plan: Plan, ride: Ride) -> Bool {
  claim result == every stretch in ride.boards..ride.leaves { is_clear(plan, stretch) }

  for stretch in ride.boards..ride.leaves {
    aisle = access.aisle_along(plan, stretch)
    for passenger in plan.passengers {
      needs_door = stretch == passenger.ride.boards or stretch == passenger.ride.last_stretch()
      if needs_door and passenger.seat is not none and aisle.walk_to(passenger.cells()) is none {
        return false
      }
    }
  }

  true
}

proof fn its_own_ride_is_enough(before: Plan, after: Plan, who: Int, seat: Seat) {
  require 0 <= who < before.passengers.size and is_moved(before, after, who, seat)

  spec ride = after.passengers[who].ride

  require every stretch in ride.boards..ride.leaves { is_clear(after, stretch) }

  claim if nobody_is_boxed_in(before) { nobody_is_boxed_in(after) }

  prove every passenger in after.passengers {
    every stretch: Int {
      if not ride.covers(stretch) and reaches_a_door(before, passenger, stretch) {
        reaches_a_door(after, passenger, stretch)
      }
    }
  } by {
    access.ways_stay_open(before, after, passenger, stretch)
  }
}
