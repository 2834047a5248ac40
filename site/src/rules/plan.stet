// A seating plan, finished or not, which always keeps the first rule: two passengers share a cell
// only if their rides have no stretch of track in common.
import ./car { Car }
import ./grid { Cell }
import ./passenger { Passenger, Seat }

// A passenger is known by its position in `passengers`, which is called `who` everywhere.
pub type Plan { pub readonly car: Car, pub readonly passengers: List<Passenger> }
  claim every passenger in @passengers { is_on_floor(@car, passenger) }
  claim every who, one in @passengers {
    every whom, other in @passengers { who == whom or not one.clashes_with(other) }
  }

pub type Refusal = off_the_floor | taken_by(Size)

fn is_on_floor(car: Car, passenger: Passenger) -> Bool {
  passenger.cells().all(cell => car.has_floor(cell))
}

// Everyone starts on the platform.
pub fn Plan.new(car: Car, passengers: [Passenger]) -> Plan {
  claim result.car == car and result.passengers == passengers.map(it => it.at(none))

  Plan { car, passengers: passengers.map(it => it.at(none)) }
}

// Two plans are of the same puzzle if only their seats differ.
pub spec fn is_same_puzzle(one: Plan, other: Plan) -> Bool {
  one.car == other.car
    and one.passengers.size == other.passengers.size
    and every who, passenger in one.passengers {
      passenger.species == other.passengers[who].species
        and passenger.ride == other.passengers[who].ride
    }
}

// The first rule, for a seating that isn't a Plan yet.
spec fn is_lawful(car: Car, passengers: [Passenger]) -> Bool {
  every who, one in passengers {
    is_on_floor(car, one)
      and every whom, other in passengers { who == whom or not one.clashes_with(other) }
  }
}

spec fn has_no_room(plan: Plan, who: Int, asked: Passenger) -> Bool {
  (asked.seat is some(seat) and not plan.car.contains(seat.pivot))
    or not is_on_floor(plan.car, asked)
    or any whom, other in plan.passengers { whom != who and asked.clashes_with(other) }
}

// Seats each passenger where it asks to be, and leaves it on the platform if that's refused.
pub fn Plan.as_asked(car: Car, passengers: [Passenger]) -> Plan {
  claim result.car == car and result.passengers.size == passengers.size
  claim every who, asked in passengers {
    result.passengers[who] == asked or result.passengers[who] == asked.at(none)
  }

  claim if is_lawful(car, passengers) { result.passengers == passengers }

  // One bad seat doesn't cost the others theirs.
  claim every who, asked in passengers {
    result.passengers[who] == asked or has_no_room(result, who, asked)
  }

  var plan = Plan(car, passengers)
  for who, passenger in passengers {
    invariant plan.car == car and plan.passengers.size == passengers.size
    invariant every later in who..passengers.size {
      plan.passengers[later] == passengers[later].at(none)
    }

    invariant every done in 0..who {
      plan.passengers[done] == passengers[done]
        or plan.passengers[done] == passengers[done].at(none)
    }

    invariant every done in 0..who {
      plan.passengers[done] == passengers[done] or has_no_room(plan, done, passengers[done])
    }

    if passenger.seat is some(seat) and car.contains(seat.pivot) { _ = plan.seat(who, seat) }
  }

  plan
}

// This is all that has to be kept of a plan, since its puzzle can be made again.
pub fn Plan.seats(self) -> List<Seat?> { @passengers.map(it => it.seat) }

pub fn Plan.has_anyone_sat(self) -> Bool { @passengers.any(it => it.seat is not none) }

// The same puzzle, with as many of these seats as the first rule allows. A list of the wrong length
// must be for some other puzzle, and is ignored.
pub fn Plan.with_seats(self, seats: [Seat?]) -> Plan {
  claim is_same_puzzle(result, self)
  claim if seats.size != @passengers.size {
    result == self
  } else {
    every who, passenger in result.passengers {
      passenger.seat is none or passenger.seat == seats[who]
    }
  }

  // No work is lost: any plan of this puzzle comes back whole from its seats.
  claim every saved: Plan {
    if is_same_puzzle(saved, self) and saved.seats() == seats { result == saved }
  }

  if seats.size != @passengers.size { return self }
  Plan.as_asked(@car, List.filled_by(seats.size, who => @passengers[who].at(seats[who])))
}

// Adds a passenger to the platform, and returns its number.
pub fn Plan.admit(edit self, passenger: Passenger) -> Size {
  @passengers.push(passenger.at(none))
  @passengers.size - 1
}

pub fn Plan.dismiss(edit self, who: Int) -> Passenger { @passengers.remove(who) }

// Why this passenger can't have this seat, or none if it can.
pub fn Plan.refusal(self, who: Int, seat: Seat) -> Refusal? {
  require 0 <= who < @passengers.size
  spec hopeful = @passengers[who].at(seat)
  spec is_clear = every whom, other in @passengers {
    whom == who or not hopeful.clashes_with(other)
  }

  claim (result is none) == (is_on_floor(@car, hopeful) and is_clear)
  claim if result is some(:taken_by(whom)) {
    whom != who and hopeful.clashes_with(@passengers[whom])
  }

  moved = @passengers[who].at(seat)
  if not is_on_floor(@car, moved) { return :off_the_floor }
  for whom, other in @passengers {
    if whom != who and moved.clashes_with(other) { return :taken_by(whom) }
  }

  none
}

// Returns false, and changes nothing, if the seat is refused.
pub fn Plan.seat(edit self, who: Int, seat: Seat) -> Bool {
  require 0 <= who < @passengers.size
  claim result == ((old self).refusal(who, seat) is none)
  claim if result { is_moved(old self, self, who, seat) } else { identical(self, old self) }

  if @refusal(who, seat) is not none { return false }
  @passengers[who].seat = seat
  true
}

pub fn Plan.unseat(edit self, who: Int) {
  require 0 <= who < @passengers.size
  claim is_moved(old self, self, who, none)

  @passengers[who].seat = none
}

// One passenger's seat has changed, and nothing else has.
pub spec fn is_moved(before: Plan, after: Plan, who: Int, seat: Seat?) -> Bool {
  after.car == before.car
    and after.passengers.size == before.passengers.size
    and every whom, was in before.passengers {
      after.passengers[whom] == if whom == who { was.at(seat) } else { was }
    }
}

// The cells that have somebody on them along this stretch.
pub fn Plan.taken(self, stretch: Int) -> List<Cell> {
  claim every cell: Cell {
    result.has(cell) == @passengers.any(it => it.ride.covers(stretch) and it.cells().has(cell))
  }

  @passengers.filter(it => it.ride.covers(stretch)).flat_map(it => it.cells())
}

// This is the harm that the rule is there to prevent. Wherever the train is, and whichever cell you
// look at, nobody is sitting on anybody else.
pub proof fn nobody_is_sat_on(plan: Plan, stretch: Int, cell: Cell) {
  claim every who, one in plan.passengers {
    every whom, other in plan.passengers {
      if one.is_aboard(stretch) and other.is_aboard(stretch) {
        if one.cells().has(cell) and other.cells().has(cell) { who == whom }
      }
    }
  }
}
