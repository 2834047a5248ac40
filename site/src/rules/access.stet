// The second rule: each passenger touches free floor that's connected to a door, both when it
// boards and when it leaves.
//
// Nobody makes way for anybody. So to board, a passenger has to get past everyone who rides its
// first stretch, and to leave, everyone who rides its last.
import ./aisle { Aisle, ends_beside, is_walk }
import ./grid { Cell }
import ./passenger { Passenger, Ride }
import ./plan { Plan, is_same_puzzle }

pub type Errand = boarding | leaving

// The stretch whose passengers have to be got past.
pub fn Errand.stretch(self, ride: Ride) -> Int {
  match self {
    :boarding => ride.boards
    :leaving => ride.last_stretch()
  }
}

pub fn Errand.stop(self, ride: Ride) -> Int {
  match self {
    :boarding => ride.boards
    :leaving => ride.leaves
  }
}

pub fn aisle_along(plan: Plan, stretch: Int) -> Aisle {
  claim every walk: List<Cell> {
    is_walk(result.car, result.taken, walk) == is_open(plan, stretch, walk)
  }

  Aisle(plan.car, plan.taken(stretch))
}

// Whether this is a walk from a door that steps on nobody who's aboard along this stretch.
pub spec fn is_open(plan: Plan, stretch: Int, walk: [Cell]) -> Bool {
  is_walk(plan.car, [], walk) and every cell in walk {
    every other in plan.passengers { not (other.ride.covers(stretch) and other.cells().has(cell)) }
  }
}

pub spec fn reaches_a_door(plan: Plan, passenger: Passenger, stretch: Int) -> Bool {
  any walk: List<Cell> {
    is_open(plan, stretch, walk) and ends_beside(walk, passenger.cells())
  }
}

spec fn can_get_on_and_off(plan: Plan, passenger: Passenger) -> Bool {
  reaches_a_door(plan, passenger, passenger.ride.boards)
    and reaches_a_door(plan, passenger, passenger.ride.leaves - 1)
}

pub spec fn nobody_is_boxed_in(plan: Plan) -> Bool {
  every passenger in plan.passengers {
    passenger.seat is none or can_get_on_and_off(plan, passenger)
  }
}

// The way from a door to this passenger's side, or none if it's boxed in or has no seat.
pub fn way_to(plan: Plan, passenger: Passenger, errand: Errand) -> List<Cell>? {
  spec stretch = errand.stretch(passenger.ride)
  claim (result is not none) == reaches_a_door(plan, passenger, stretch)
  claim if result is some(walk) {
    is_walk(plan.car, plan.taken(stretch), walk) and ends_beside(walk, passenger.cells())
  }

  aisle_along(plan, errand.stretch(passenger.ride)).walk_to(passenger.cells())
}

pub data Blockage { who: Size, errand: Errand }

// Each time that a seated passenger can't get on or off.
pub fn blockages(plan: Plan) -> List<Blockage> {
  claim every blockage: Blockage {
    result.has(blockage)
      == (blockage.who < plan.passengers.size
        and is_blocked(plan, plan.passengers[blockage.who], blockage.errand))
  }

  var found = List<Blockage>()
  for who, passenger in plan.passengers {
    if is_blocked(plan, passenger, :boarding) { found.push(Blockage { who, errand: :boarding }) }
    if is_blocked(plan, passenger, :leaving) { found.push(Blockage { who, errand: :leaving }) }
  }

  found
}

fn is_blocked(plan: Plan, passenger: Passenger, errand: Errand) -> Bool {
  claim result
    == (passenger.seat is not none
      and not reaches_a_door(plan, passenger, errand.stretch(passenger.ride)))

  passenger.seat is not none and way_to(plan, passenger, errand) is none
}

// Those who sit just inside the doors along this stretch, or nobody if any door is clear.
pub fn in_the_doorways(plan: Plan, stretch: Int) -> List<Passenger> {
  (mats, taken) = (plan.car.doormats(), plan.taken(stretch))
  if not mats.all(mat => taken.has(mat)) { return [] }
  plan.passengers.filter(it => it.ride.covers(stretch) and it.cells().any(cell => mats.has(cell)))
}

// Everyone has a seat, and can get on and off. Every Plan keeps the first rule already.
pub spec fn is_a_solution(plan: Plan) -> Bool {
  every passenger in plan.passengers {
    passenger.seat is not none and can_get_on_and_off(plan, passenger)
  }
}

// The goal is a solution that has everyone who's seated so far on the same squares.
pub spec fn finishes(goal: Plan, plan: Plan) -> Bool {
  is_same_puzzle(goal, plan) and is_a_solution(goal) and every who, passenger in plan.passengers {
    passenger.seat is none or passenger.has_cells_of(goal.passengers[who])
  }
}

pub spec fn can_work(plan: Plan) -> Bool {
  any goal: Plan { finishes(goal, plan) }
}

pub fn is_solved(plan: Plan) -> Bool {
  claim result == is_a_solution(plan)

  plan.passengers.all(it => it.seat is not none) and is_passable(plan)
}

// Nobody who has a seat so far is boxed in.
pub fn is_passable(plan: Plan) -> Bool {
  claim result == nobody_is_boxed_in(plan)

  plan.passengers.all(
    it => not is_blocked(plan, it, :boarding) and not is_blocked(plan, it, :leaving)
  )
}

// A way to a door stays open along a stretch where nobody new has sat down.
pub proof fn ways_stay_open(before: Plan, after: Plan, passenger: Passenger, stretch: Int) {
  require after.car == before.car
  require every other in after.passengers {
    if other.is_aboard(stretch) { before.passengers.has(other) }
  }

  claim if reaches_a_door(before, passenger, stretch) { reaches_a_door(after, passenger, stretch) }
}

// So nobody gets boxed in when passengers stand up, go home or are numbered afresh.
pub proof fn only_sitting_boxes_in(before: Plan, after: Plan) {
  require after.car == before.car
  require every other in after.passengers { other.seat is none or before.passengers.has(other) }

  claim if nobody_is_boxed_in(before) { nobody_is_boxed_in(after) }

  prove every passenger in after.passengers {
    if can_get_on_and_off(before, passenger) { can_get_on_and_off(after, passenger) }
  } by {
    // The way on and the way off both stay open.
    ways_stay_open(before, after, passenger, passenger.ride.boards)
    ways_stay_open(before, after, passenger, passenger.ride.last_stretch())
  }
}

// A plan is solved if it has everyone on the same cells as a solution does.
pub proof fn only_cells_matter(solution: Plan, plan: Plan) {
  spec is_alike = is_same_puzzle(solution, plan) and every who, passenger in plan.passengers {
    passenger.seat is not none and passenger.has_cells_of(solution.passengers[who])
  }

  claim if is_alike and is_a_solution(solution) { is_a_solution(plan) }

  if is_alike {
    prove every stretch: Int {
      every walk: List<Cell> {
        if is_open(solution, stretch, walk) { is_open(plan, stretch, walk) }
      }
    }

    prove every who, passenger in plan.passengers {
      every stretch: Int {
        if reaches_a_door(solution, solution.passengers[who], stretch) {
          reaches_a_door(plan, passenger, stretch)
        }
      }
    }
  }
}
