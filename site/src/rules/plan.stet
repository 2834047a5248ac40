// A seating plan, finished or not, which always keeps the first rule: two passengers share a cell
// only if their rides have no stretch of track in common.
import ./car { Car }
import ./grid { Cell }
import ./passenger { Passenger, Seat }

// A passenger is known by its position in `passengers`, which is called `who` everywhere.
pub type Plan { pub readonly car: Car, pub readonly passengers: List<Passenger> }
  claim every passenger in @passengers { is_on_floor(@car, passenger) }
  claim every who, one in @passengers {
    every whom, other in @passengers { who == whom or not one.clashes_with(other) }
  }

pub type Refusal = off_the_floor | taken_by(Size)

fn is_on_floor(car: Car, passenger: Passenger) -> Bool {
  passenger.cells().all(cell => car.has_floor(cell))
}

// Everyone starts on the platform.
pub fn Plan.new(car: Car, passengers: [Passenger]) -> Plan {
  claim result.car == car and result.passengers == passengers.map(it => it.at(none))

  Plan { car, passengers: passengers.map(it => it.at(none)) }
}

// Seats each passenger where it asks to be, and leaves it on the platform if that's refused.
pub fn Plan.as_asked(car: Car, passengers: [Passenger]) -> Plan {
  var plan = Plan(car, passengers)
  for who, passenger in passengers {
    if passenger.seat is some(seat) and car.contains(seat.pivot) { _ = plan.seat(who, seat) }
  }

  plan
}

// Adds a passenger to the platform, and returns its number.
pub fn Plan.admit(edit self, passenger: Passenger) -> Size {
  @passengers.push(passenger.at(none))
  @passengers.size - 1
}

pub fn Plan.dismiss(edit self, who: Int) -> Passenger { @passengers.remove(who) }

// Why this passenger can't have this seat, or none if it can.
pub fn Plan.refusal(self, who: Int, seat: Seat) -> Refusal? {
  require 0 <= who < @passengers.size
  spec hopeful = @passengers[who].at(seat)
  spec is_clear = every whom, other in @passengers {
    whom == who or not hopeful.clashes_with(other)
  }

  claim (result is none) == (is_on_floor(@car, hopeful) and is_clear)
  claim if result is some(:taken_by(whom)) {
    whom != who and hopeful.clashes_with(@passengers[whom])
  }

  moved = @passengers[who].at(seat)
  if not is_on_floor(@car, moved) { return :off_the_floor }
  for whom, other in @passengers {
    if whom != who and moved.clashes_with(other) { return :taken_by(whom) }
  }

  none
}

// Returns false, and changes nothing, if the seat is refused.
pub fn Plan.seat(edit self, who: Int, seat: Seat) -> Bool {
  require 0 <= who < @passengers.size
  claim result == ((old self).refusal(who, seat) is none)
  claim if result { is_moved(old self, self, who, seat) } else { identical(self, old self) }

  if @refusal(who, seat) is not none { return false }
  @passengers[who].seat = seat
  true
}

pub fn Plan.unseat(edit self, who: Int) {
  require 0 <= who < @passengers.size
  claim is_moved(old self, self, who, none)

  @passengers[who].seat = none
}

// One passenger's seat has changed, and nothing else has.
spec fn is_moved(before: Plan, after: Plan, who: Int, seat: Seat?) -> Bool {
  after.car == before.car
    and after.passengers.size == before.passengers.size
    and every whom, was in before.passengers {
      after.passengers[whom] == if whom == who { was.at(seat) } else { was }
    }
}

// The cells that have somebody on them along this stretch.
pub fn Plan.taken(self, stretch: Int) -> List<Cell> {
  claim every cell: Cell {
    result.has(cell) == @passengers.any(it => it.ride.covers(stretch) and it.cells().has(cell))
  }

  @passengers.filter(it => it.ride.covers(stretch)).flat_map(it => it.cells())
}

// This is the harm that the rule is there to prevent. Wherever the train is, and whichever cell you
// look at, nobody is sitting on anybody else.
pub proof fn nobody_is_sat_on(plan: Plan, stretch: Int, cell: Cell) {
  claim every who, one in plan.passengers {
    every whom, other in plan.passengers {
      if one.is_aboard(stretch) and other.is_aboard(stretch) {
        if one.cells().has(cell) and other.cells().has(cell) { who == whom }
      }
    }
  }
}
