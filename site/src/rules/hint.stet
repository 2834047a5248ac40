// Hints. A puzzle has many solutions, so a hint heads for one that keeps the player's work if it
// can.
import ./access { can_work, finishes, is_a_solution }
import ./plan { Plan, is_same_puzzle }
import ./search

// `plan` has `who` in its new seat. `goal` is the solution that this is a step toward, which the
// next hint starts from. A hint isn't sure if it couldn't tell whether the seats so far can work.
pub data Hint {
  who: Size,
  plan: Plan,
  goal: Plan,
  was_seated: Bool,
  sent_back: List<Size>,
  is_sure: Bool,
}

// These limit how many seats a search tries, so that a hint comes within two seconds. Using them
// all up takes about half a second on a desktop, which leaves room for a phone.
const tries_as_it_is = 100_000
const tries_without_one = 2_000

pub spec fn solves(goal: Plan, plan: Plan) -> Bool {
  is_same_puzzle(goal, plan) and is_a_solution(goal)
}

// Everyone who's seated so far is where the goal has them.
pub fn leads_to(plan: Plan, goal: Plan) -> Bool {
  claim result == every who, passenger in plan.passengers {
    passenger.seat is none or passenger.has_cells_of(goal.passengers[who])
  }

  misplaced(plan, goal).is_empty()
}

// The hint has done to this plan all that it says, and nothing else.
pub spec fn is_truthful(hint: Hint, before: Plan) -> Bool {
  is_same_puzzle(hint.plan, before)
    and hint.who < before.passengers.size
    and hint.was_seated == (before.passengers[hint.who].seat is not none)
    and (every whom in hint.sent_back { whom != hint.who and whom < before.passengers.size })
    and every whom, was in before.passengers {
      now = hint.plan.passengers[whom]
      if whom == hint.who {
        now.seat is not none and now.seat != was.seat
      } else if hint.sent_back.has(whom) {
        now.seat is none and hint.plan.passengers[hint.who].clashes_with(was)
      } else {
        now == was
      }
    }
}

// `known` is any solution to the same puzzle. There's no hint for a plan that's solved.
pub fn next(plan: Plan, known: Plan) -> Hint? {
  claim if solves(known, plan) { (result is none) == is_a_solution(plan) }
  claim if solves(known, plan) and result is some(hint) { is_truthful(hint, plan) }

  // A hint never leads the player to a seat that no solution has.
  claim if solves(known, plan) and result is some(hint) {
    solves(hint.goal, plan) and hint.plan.passengers[hint.who] == hint.goal.passengers[hint.who]
  }

  // Work that's known to be right is left alone.
  claim if solves(known, plan) and leads_to(plan, known) and result is some(hint) {
    not hint.was_seated
  }

  // A hint that's sure moves somebody exactly when the seats so far can't work.
  claim if solves(known, plan) and result is some(hint) and hint.is_sure {
    hint.was_seated == not can_work(plan)
  }

  // When the conductor shows a newcomer to a seat, there's no mention of anyone being sent back.
  claim if solves(known, plan) and result is some(hint) {
    hint.was_seated or hint.sent_back.is_empty()
  }

  if access.is_solved(plan) { return none }
  (goal, is_sure) = choose_goal(plan, known)
  if misplaced(plan, goal).first() is some(who) { return step_toward(plan, goal, who, is_sure) }
  prove every who in 0..plan.passengers.size { not is_misplaced(plan, goal, who) }

  // Somebody must be waiting, or else the plan would be solved.
  proof access.only_cells_matter(goal, plan)
  step_toward(plan, goal, try bulkiest_waiting(plan), true)
}

// Gives one passenger the seat that it has in the goal, and sends back whoever is in its way.
fn step_toward(plan: Plan, goal: Plan, who: Size, is_sure: Bool) -> Hint {
  require who < plan.passengers.size and who < goal.passengers.size
  claim result.who == who and result.goal == goal and result.is_sure == is_sure
  claim if solves(goal, plan) { result.plan.passengers[who] == goal.passengers[who] }
  claim if solves(goal, plan) and plan.passengers[who] != goal.passengers[who] {
    is_truthful(result, plan)
  }

  claim if solves(goal, plan) and result.sent_back.first() is some(whom) {
    is_misplaced(plan, goal, whom)
  }

  settled = goal.passengers[who]
  var changed = copy plan, sent_back = List<Size>()
  for whom, other in plan.passengers {
    if whom != who and settled.clashes_with(other) {
      changed.unseat(whom)
      sent_back.push(whom)
    }
  }

  if settled.seat is some(seat) { _ = changed.seat(who, seat) }
  Hint {
    who,
    plan: changed,
    goal,
    was_seated: plan.passengers[who].seat is not none,
    sent_back,
    is_sure,
  }
}

// It would rather move nobody, and then just one passenger, before it falls back on what it knows.
// Returns the goal, and whether it could tell if the seats so far can work.
fn choose_goal(plan: Plan, known: Plan) -> (Plan, Bool) {
  claim if solves(known, plan) { solves(result.0, plan) }
  claim if leads_to(plan, known) { result.0 == known }
  claim if solves(known, plan) and result.1 and can_work(plan) { finishes(result.0, plan) }

  if leads_to(plan, known) { return (known, true) }
  match search.finish(plan, tries_as_it_is) {
    :found(solution) => (solution, true)
    :hopeless => (without_one(plan, known), true)
    :gave_up => (without_one(plan, known), false)
  }
}

fn without_one(plan: Plan, known: Plan) -> Plan {
  claim if solves(known, plan) { solves(result, plan) }

  for who in misplaced(plan, known) {
    var without = copy plan
    without.unseat(who)
    if search.finish(without, tries_without_one) is :found(solution) { return solution }
  }

  known
}

fn misplaced(plan: Plan, goal: Plan) -> List<Size> {
  everyone(plan).filter(who => is_misplaced(plan, goal, who))
}

fn is_misplaced(plan: Plan, goal: Plan, who: Size) -> Bool {
  passenger = plan.passengers[who]
  passenger.seat is not none and not passenger.has_cells_of(goal.passengers[who])
}

fn everyone(plan: Plan) -> List<Size> { List.filled_by(plan.passengers.size, who => who) }

fn waiting(plan: Plan) -> List<Size> {
  everyone(plan).filter(who => plan.passengers[who].seat is none)
}

fn bulkiest_waiting(plan: Plan) -> Size? {
  waiting(plan).max_by(who => plan.passengers[who].bulk())
}
