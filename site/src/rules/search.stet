// Finds out whether the seats so far can work, by trying every way to seat the rest.
import ./access { finishes, is_a_solution, is_open, reaches_a_door }
import ./aisle { ends_beside }
import ./grid { Cell }
import ./passenger { Passenger, Ride }
import ./plan { Plan }
import ./seats
import ./squares { Squares, has, overlap }
import ./ties { body }
import ./wish { State, Wish, are_all }

pub type Outcome<T> = found(T) | hopeless | gave_up

// The car as the search sees it, and what's wanted of the wishes.
data Room { floor: Squares, doormats: Squares, stretches: Int, wishes: List<Wish>, wanted: State }

// A passenger, and where it might still sit. `taken` is empty until one of those is tried.
data Rider { ride: Ride, bulk: Int, choices: List<Squares>, taken: Squares = 0 }

// `dead_ends` counts the times that each rider has run out of choices.
data Effort { tries_left: Int, dead_ends: List<Int> }

// Looks for a solution that moves nobody and leaves each of these wishes as wanted. It gives up
// once it has tried this many seats.
pub fn finish(
  plan: Plan,
  tries: Int,
  wishes: [Wish] = [],
  wanted: State = :granted,
) -> Outcome<Plan> {
  require squares.has_room_for(plan.car) and wanted != :open
  claim if result is :found(solution) {
    finishes(solution, plan) and are_all(wishes, wanted, solution)
  }

  claim if result is :hopeless {
    every goal: Plan { not (finishes(goal, plan) and are_all(wishes, wanted, goal)) }
  }

  room = Room {
    floor: squares.of(plan.car.floor()),
    doormats: squares.of(plan.car.doormats()),
    stretches: plan.passengers.map(it => it.ride.leaves).max() else 0,
    wishes,
    wanted,
  }

  riders = List.filled_by(plan.passengers.size, who => rider_for(plan, who, wishes, wanted))

  // No solution has been ruled out at the start.
  prove every goal: Plan {
    if finishes(goal, plan) and are_all(wishes, wanted, goal) { allows(room, riders, goal) }
  } by {
    ties.squares_agree(wishes, wanted, goal)
  }

  var effort = Effort { tries_left: tries, dead_ends: List.filled(riders.size, 0) }
  match fill(room, riders, edit effort) {
    :found(bodies) => {
      solution = seated_on(plan, bodies)
      if wishes.any(it => it.state(solution) != wanted) { panic("the search heeds the wishes") }
      :found(solution)
    }
    :hopeless => :hopeless
    :gave_up => :gave_up
  }
}

// This solution hasn't been ruled out. Each step of the search keeps that true of any solution that
// agrees with the step, so if they all come to nothing, there was none.
spec fn allows(room: Room, riders: [Rider], goal: Plan) -> Bool {
  is_a_solution(goal)
    and squares.has_room_for(goal.car)
    and room.floor == squares.of(goal.car.floor())
    and room.doormats == squares.of(goal.car.doormats())
    and riders.size == goal.passengers.size
    and ties.are_kept(room.wishes, room.wanted, goal)
    and every who, rider in riders { rider.allows(goal.passengers[who]) }
}

spec fn Rider.allows(self, passenger: Passenger) -> Bool {
  @ride == passenger.ride
    and @choices.has(body(passenger))
    and (@taken == 0 or @taken == body(passenger))
}

// Someone who's seated stays put, and someone who's waiting may have any seat that's free.
fn options(plan: Plan, who: Size) -> List<Passenger> {
  require who < plan.passengers.size
  claim every goal: Plan {
    if finishes(goal, plan) {
      any option in result { option.has_cells_of(goal.passengers[who]) }
    }
  }

  passenger = plan.passengers[who]
  if passenger.seat is not none { return [passenger] }
  open = seats.open_seats(plan, who)
  prove every goal: Plan {
    if finishes(goal, plan) { goal.passengers[who].seat is some(seat) and open.has(seat) }
  } by {
    prove every cell in goal.passengers[who].cells() { seats.is_free(plan, passenger.ride, cell) }
  }

  open.map(seat => passenger.at(seat))
}

fn rider_for(plan: Plan, who: Size, wishes: [Wish], wanted: State) -> Rider {
  require who < plan.passengers.size
  claim every goal: Plan {
    if finishes(goal, plan) and ties.are_kept(wishes, wanted, goal) {
      result.allows(goal.passengers[who])
    }
  }

  bodies = options(plan, who).map(body)
  prove every goal: Plan {
    if finishes(goal, plan) { bodies.has(body(goal.passengers[who])) }
  } by {
    prove every option: Passenger {
      if option.has_cells_of(goal.passengers[who]) { body(option) == body(goal.passengers[who]) }
    } by {
      squares.same_cells_are_equal(body(option), body(goal.passengers[who]))
    }
  }

  // A shape with some symmetry covers the same squares from several seats.
  var choices = List<Squares>()
  for at, choice in bodies {
    invariant every seen in bodies[..at] { choices.has(seen) }

    if not choices.has(choice) { choices.push(choice) }
  }

  Rider {
    ride: plan.passengers[who].ride,
    bulk: plan.passengers[who].bulk(),
    choices: ties.in_the_car(choices, who, plan.car, wishes, wanted),
  }
}

// What the search finds isn't trusted, but is checked by the rules themselves.
fn seated_on(plan: Plan, bodies: [Squares]) -> Plan {
  claim finishes(result, plan)

  solution = plan.with_seats(
    List.filled_by(
      bodies.size,
      who => options(plan, who).first_where(it => body(it) == bodies[who])?.seat,
    )
  )
  for who, passenger in plan.passengers {
    if passenger.seat is not none and passenger != solution.passengers[who] {
      panic("the search moves nobody")
    }
  }

  if not access.is_solved(solution) { panic("the search keeps the rules") }
  solution
}

fn fill(room: Room, riders: [Rider], edit effort: Effort) -> Outcome<List<Squares>> {
  claim if result is :hopeless {
    every goal: Plan { not allows(room, riders, goal) }
  }

  who = tightest(riders, effort.dead_ends) else return :found(riders.map(it => it.taken))
  choices = riders[who].choices
  for at, choice in choices {
    invariant every goal: Plan {
      if allows(room, riders, goal) { not choices[..at].has(body(goal.passengers[who])) }
    }

    if effort.tries_left == 0 { return :gave_up }
    effort.tries_left -= 1
    outcome = fill(room, narrowed(room, riders, who, choice), edit effort)
    if outcome is not :hopeless { return outcome }
  }

  effort.dead_ends[who] += 1
  :hopeless
}

// Who to seat next, or none if everyone has a good seat. Any order would give the right answer, but
// it comes soonest from those who are large, have few choices, and have often run out of them.
fn tightest(riders: [Rider], dead_ends: [Int]) -> Size? {
  var best: Size? = none, least = 0.0
  for who, rider in riders {
    if rider.choices.is_empty() { return who }
    slack = F64(rider.choices.size - 1) / F64(rider.bulk * (1 + dead_ends[who]))
    if rider.taken == 0 and (best is none or slack < least) { (best, least) = (who, slack) }
  }

  best
}

// Seats one rider, and drops each choice that's then sat on, cut off from the doors or against a
// wish. Anyone who's boxed in loses the seat that it had.
fn narrowed(room: Room, riders: [Rider], who: Size, choice: Squares) -> List<Rider> {
  require who < riders.size
  claim every goal: Plan {
    if allows(room, riders, goal) and body(goal.passengers[who]) == choice {
      allows(room, result, goal)
    }
  }

  var seated = List.filled_by(riders.size, whom => riders[whom])
  seated[who] = Rider { ..riders[who], choices: [choice], taken: choice }
  prove every goal: Plan {
    if allows(room, riders, goal) and body(goal.passengers[who]) == choice {
      allows(room, seated, goal)
    }
  }

  reach = List.filled_by(room.stretches, stretch => within_reach(room, seated, stretch))
  List.filled_by(seated.size, whom => trimmed(room, seated, whom, who, reach))
}

// One rider, with just the choices that keep clear of the newcomer, suit any wish between the two,
// and are within reach of a door when it boards and when it leaves.
fn trimmed(room: Room, riders: [Rider], whom: Size, newcomer: Size, reach: [Squares]) -> Rider {
  require whom < riders.size and newcomer < riders.size
  claim every goal: Plan {
    if allows(room, riders, goal)
        and riders[newcomer].taken == body(goal.passengers[newcomer])
        and (every stretch, near in reach { is_near(goal, stretch, near) }) {
      result.allows(goal.passengers[whom])
    }
  }

  (rider, other) = (riders[whom], riders[newcomer])
  lost: Squares = if whom != newcomer and rider.ride.meets(other.ride) { other.taken } else { 0 }
  (on, off) = (reach[rider.ride.boards], reach[rider.ride.last_stretch()])
  prove every goal: Plan {
    if allows(room, riders, goal) { not overlap(body(goal.passengers[whom]), lost) }
  }

  clear = rider.choices.filter(it => not overlap(it, lost) and overlap(it, on) and overlap(it, off))
  Rider {
    ..rider,
    choices: ties.beside(clear, whom, newcomer, other.taken, room.wishes, room.wanted),
  }
}

// Everyone who can reach a door along this stretch is on one of these squares.
spec fn is_near(goal: Plan, stretch: Int, near: Squares) -> Bool {
  every passenger in goal.passengers {
    if reaches_a_door(goal, passenger, stretch) { overlap(body(passenger), near) }
  }
}

// The squares that touch the aisle along this stretch. Seating more riders can only make them
// fewer.
fn within_reach(room: Room, riders: [Rider], stretch: Int) -> Squares {
  claim every goal: Plan {
    if allows(room, riders, goal) { is_near(goal, stretch, result) }
  }

  free = free_along(room, riders, stretch)
  aisle = squares.aisle(room.doormats, free)
  near = squares.grown(aisle)

  // A solution has fewer free squares still, so each of its walks from a door keeps to this aisle.
  prove every goal: Plan {
    if allows(room, riders, goal) { is_near(goal, stretch, near) }
  } by {
    prove every walk: List<Cell> {
      if is_open(goal, stretch, walk) { has(aisle, walk[walk.size - 1]) }
    } by {
      prove every cell in walk { has(free, cell) }
      prove squares.is_walk(room.doormats, free, walk)
    }

    prove every passenger in goal.passengers {
      every walk: List<Cell> {
        if is_open(goal, stretch, walk) and ends_beside(walk, passenger.cells()) {
          overlap(body(passenger), near)
        }
      }
    }
  }

  near
}

fn free_along(room: Room, riders: [Rider], stretch: Int) -> Squares {
  claim every cell: Cell {
    has(result, cell)
      == (has(room.floor, cell)
        and not riders.any(it => it.ride.covers(stretch) and has(it.taken, cell)))
  }

  var free = room.floor
  for rider in riders {
    if rider.ride.covers(stretch) { free = squares.without(free, rider.taken) }
  }

  free
}
