// Wishes as the search sees them: each one ties a commuter's squares to the car's, or to another's.
import ./car { Car }
import ./grid { Cell }
import ./passenger { Passenger }
import ./plan { Plan }
import ./squares { Squares, has, overlap }
import ./wish { Kind, State, Wish, are_all }

pub fn body(passenger: Passenger) -> Squares { squares.of(passenger.cells()) }

// Whether a wish is as wanted when its commuters are on these squares. For a corner or a snack,
// `theirs` are the spots where one can be had.
fn holds(kind: Kind, wanted: State, ours: Squares, theirs: Squares) -> Bool {
  is_met = match kind {
    :chat => squares.touch(ours, theirs)
    :peace => not squares.touch(ours, theirs)
    :corner | :snack | :warm_seat => overlap(ours, theirs)
  }

  is_met == (wanted == :granted)
}

fn spots(kind: Kind, car: Car) -> Squares {
  claim every cell: Cell {
    has(result, cell)
      == (squares.is_in_range(cell) and car.has_floor(cell) and kind.is_met(car, [cell], []))
  }

  squares.of(car.floor().filter(cell => kind.is_met(car, [cell], [])))
}

// The wishes are as wanted in this plan, going by its squares.
pub spec fn are_kept(wishes: [Wish], wanted: State, goal: Plan) -> Bool {
  opaque

  every wish in wishes { is_kept(wish, wanted, goal) }
}

spec fn is_kept(wish: Wish, wanted: State, goal: Plan) -> Bool {
  max(wish.who, wish.named else wish.who) < goal.passengers.size
    and if wish.named is some(whom) {
      holds(wish.kind, wanted, body(goal.passengers[wish.who]), body(goal.passengers[whom]))
        and holds(wish.kind, wanted, body(goal.passengers[whom]), body(goal.passengers[wish.who]))
    } else {
      if spots(wish.kind, goal.car) returns places {
        holds(wish.kind, wanted, body(goal.passengers[wish.who]), places)
      }
    }
}

// Squares tell the same of a wish as cells do.
pub proof fn squares_agree(wishes: [Wish], wanted: State, goal: Plan) {
  require squares.has_room_for(goal.car) and wanted != :open
  require are_all(wishes, wanted, goal)
  claim are_kept(wishes, wanted, goal)

  prove every wish in wishes { is_kept(wish, wanted, goal) } by { one_agrees(wish, wanted, goal) }
}

proof fn one_agrees(wish: Wish, wanted: State, goal: Plan) {
  require squares.has_room_for(goal.car) and wanted != :open
  require wish.has_state(wanted, goal)
  claim is_kept(wish, wanted, goal)

  spec ours = goal.passengers[wish.who]
  spec theirs = goal.passengers[wish.named else wish.who]
  prove every cell: Cell { has(body(ours), cell) == ours.cells().has(cell) }
  prove every cell: Cell { has(body(theirs), cell) == theirs.cells().has(cell) }
  prove squares.touch(body(ours), body(theirs))
    == Kind.chat.is_met(goal.car, ours.cells(), theirs.cells())
  prove squares.touch(body(theirs), body(ours)) == squares.touch(body(ours), body(theirs))
  prove overlap(body(ours), body(theirs))
    == Kind.warm_seat.is_met(goal.car, ours.cells(), theirs.cells())
  prove overlap(body(theirs), body(ours)) == overlap(body(ours), body(theirs))
  prove every cell in ours.cells() {
    has(spots(wish.kind, goal.car), cell) == wish.kind.is_met(goal.car, [cell], [])
  }

  prove if wish.named is none {
    wish.kind.is_met(goal.car, ours.cells(), ours.cells())
      == any cell in ours.cells() { wish.kind.is_met(goal.car, [cell], []) }
  } by {
    cases wish.kind
  }

  prove if wish.named is none {
    overlap(body(ours), spots(wish.kind, goal.car))
      == wish.kind.is_met(goal.car, ours.cells(), ours.cells())
  }
}

// The choices that suit this commuter's wish for a corner or a snack, if it has one.
pub fn in_the_car(
  take choices: List<Squares>,
  who: Size,
  car: Car,
  wishes: [Wish],
  wanted: State,
) -> List<Squares> {
  claim every goal: Plan {
    if goal.car == car and who < goal.passengers.size and are_kept(wishes, wanted, goal) {
      if old choices.has(body(goal.passengers[who])) { result.has(body(goal.passengers[who])) }
    }
  }

  for wish in wishes {
    if wish.who != who or wish.named is not none { continue }
    places = spots(wish.kind, car)
    choices = choices.filter(it => holds(wish.kind, wanted, it, places))
  }

  choices
}

// The choices that suit any wish between this commuter and a newcomer, who's on `taken`.
pub fn beside(
  take choices: List<Squares>,
  who: Size,
  newcomer: Size,
  taken: Squares,
  wishes: [Wish],
  wanted: State,
) -> List<Squares> {
  claim every goal: Plan {
    if max(who, newcomer) < goal.passengers.size
        and are_kept(wishes, wanted, goal)
        and body(goal.passengers[newcomer]) == taken {
      if old choices.has(body(goal.passengers[who])) { result.has(body(goal.passengers[who])) }
    }
  }

  for wish in wishes {
    if (wish.who == who and wish.named == newcomer)
        or (wish.who == newcomer and wish.named == who) {
      choices = choices.filter(it => holds(wish.kind, wanted, it, taken))
    }
  }

  choices
}
