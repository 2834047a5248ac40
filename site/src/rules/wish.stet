// What a commuter may wish for, and whether a plan grants it. A wish never refuses a seat.
import ./car { Car }
import ./grid { Cell }
import ./plan { Plan }

pub type Kind = corner | snack | chat | peace | warm_seat

pub fn Kind.names_someone(self) -> Bool { self is :chat | :peace | :warm_seat }

// `who` makes the wish, and `named` is the commuter that it's about, if any.
pub data Wish { who: Size, kind: Kind, named: Size? = none }
  where (named is not none) == kind.names_someone()

pub type State = open | granted | missed

// Only the seats count, so it's the same whichever stretch is showing.
pub fn Wish.state(self, plan: Plan) -> State {
  claim every state: State { (result == state) == @has_state(state, plan) }

  (wisher, other) = (plan.passengers[@who], plan.passengers[@named else @who])
  if wisher.seat is none or other.seat is none { return :open }
  if @kind.is_met(plan.car, wisher.cells(), other.cells()) { :granted } else { :missed }
}

// `ours` are the wisher's cells, and `theirs` are those of whoever it names.
pub fn Kind.is_met(self, car: Car, ours: [Cell], theirs: [Cell]) -> Bool {
  match self {
    :corner => ours.any(cell => car.corners().has(cell))
    :snack => touch(ours, car.ferns)
    :chat => touch(ours, theirs)
    :peace => not touch(ours, theirs)
    :warm_seat => ours.any(cell => theirs.has(cell))
  }
}

fn touch(ours: [Cell], theirs: [Cell]) -> Bool {
  ours.any(cell => theirs.any(other => cell.touches(other)))
}

// The wishes, as the player is told them.
spec fn is_fulfilled(wish: Wish, plan: Plan) -> Bool {
  (car, ours) = (plan.car, plan.passengers[wish.who].cells())
  theirs = plan.passengers[wish.named else wish.who].cells()
  match wish.kind {
    :corner => any cell in ours {
      (cell.x == 0 or cell.x == car.width - 1) and (cell.y == 0 or cell.y == car.height - 1)
    }
    :snack => any cell in ours {
      any fern in car.ferns { cell.touches(fern) }
    }
    :chat => any cell in ours {
      any other in theirs { cell.touches(other) }
    }
    :peace => every cell in ours {
      every other in theirs { not cell.touches(other) }
    }
    :warm_seat => any cell in ours {
      any other in theirs { cell == other }
    }
  }
}

pub spec fn Wish.has_state(self, state: State, plan: Plan) -> Bool {
  whom = @named else @who
  if max(@who, whom) >= plan.passengers.size { return false }
  if plan.passengers[@who].seat is none or plan.passengers[whom].seat is none {
    return state == :open
  }

  state == if is_fulfilled(self, plan) { :granted } else { :missed }
}

pub spec fn are_all(wishes: [Wish], state: State, plan: Plan) -> Bool {
  every wish in wishes { wish.has_state(state, plan) }
}

pub fn grants_all(plan: Plan, wishes: [Wish]) -> Bool {
  claim result == are_all(wishes, :granted, plan)

  wishes.all(it => it.state(plan) == :granted)
}
