// Looks for good seats, for the generator and for hints. Nothing here has to be trusted, since the
// plan decides whether a seat may be taken.
import ./access
import ./grid { Cell, Facing }
import ./passenger { Ride, Seat }
import ./plan { Plan }

// The seats that are free for this passenger's whole ride. It has to be on the platform.
pub fn open_seats(plan: Plan, who: Int) -> List<Seat> {
  passenger = plan.passengers[who]
  floor = free_floor(plan, passenger.ride)
  var seats = List<Seat>()
  for pivot in floor {
    for facing in Facing.all {
      fits = passenger.species.shape()
        .all(cell => floor.has(cell.facing(facing).shifted(pivot.x, pivot.y)))
      if fits { seats.push(Seat { pivot, facing }) }
    }
  }

  seats
}

// Puts first the seats that hug the walls and the neighbors, as those waste the least floor.
pub fn snuggest_first(plan: Plan, who: Int, seats: [Seat]) -> List<Seat> {
  passenger = plan.passengers[who]
  floor = free_floor(plan, passenger.ride)
  var gaps = seats.map(
    seat => (
      seat.cells(passenger.species).sum(cell => cell.neighbors().count(it => floor.has(it))),
      seat,
    )
  )
  gaps.sort_by(((gap, _)) => gap)
  gaps.map(((_, seat)) => seat)
}

// Takes the seat if it's free and boxes nobody in. Otherwise the passenger ends up on the platform.
pub fn try_seat(edit plan: Plan, who: Int, seat: Seat) -> Bool {
  if plan.seat(who, seat) and is_clear_along(plan, plan.passengers[who].ride) { return true }
  plan.unseat(who)
  false
}

fn free_floor(plan: Plan, ride: Ride) -> Set<Cell> {
  taken = Set.of(plan.passengers.filter(it => it.ride.meets(ride)).flat_map(it => it.cells()))
  Set.of(plan.car.floor().filter(cell => not taken.has(cell)))
}

// A newcomer can only be in the way along its own ride, so this is quicker than checking everyone.
fn is_clear_along(plan: Plan, ride: Ride) -> Bool {
  for stretch in ride.boards..ride.leaves {
    aisle = access.aisle_along(plan, stretch)
    for passenger in plan.passengers {
      needs_door = stretch == passenger.ride.boards or stretch == passenger.ride.last_stretch()
      if needs_door and passenger.seat is not none and aisle.walk_to(passenger.cells()) is none {
        return false
      }
    }
  }

  true
}
