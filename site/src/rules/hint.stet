// Hints. A puzzle has many solutions, so a hint heads for one that keeps the player's work if it
// can.
import ./access { can_work, finishes, is_a_solution }
import ./plan { Plan, is_same_puzzle }
import ./search { Outcome }
import ./wish { Wish, are_all, grants_all }

// Whether the seats so far can be finished with every wish granted.
pub type Prospect = grantable | lost | unsure

// `plan` has `who` in its new seat. `goal` is the solution that this is a step toward, which the
// next hint starts from. A hint isn't sure if it couldn't tell whether the seats so far can work.
pub data Hint {
  who: Size,
  plan: Plan,
  goal: Plan,
  was_seated: Bool,
  sent_back: List<Size>,
  is_sure: Bool,
  prospect: Prospect,
}

// Where a hint is heading, and what it has found out about the seats so far.
data Course { goal: Plan, is_sure: Bool, prospect: Prospect }

// These limit how many seats a search tries, so that a hint comes within two seconds. Using them
// all up takes about half a second on a desktop, which leaves room for a phone.
const tries_as_it_is = 100_000
const tries_for_wishes = 20_000
const tries_without_one = 2_000

pub spec fn solves(goal: Plan, plan: Plan) -> Bool {
  is_same_puzzle(goal, plan) and is_a_solution(goal)
}

pub spec fn can_grant(plan: Plan, wishes: [Wish]) -> Bool {
  any goal: Plan { finishes(goal, plan) and are_all(wishes, :granted, goal) }
}

// Everyone who's seated so far is where the goal has them.
pub fn leads_to(plan: Plan, goal: Plan) -> Bool {
  claim result == every who, passenger in plan.passengers {
    passenger.seat is none or passenger.has_cells_of(goal.passengers[who])
  }

  misplaced(plan, goal).is_empty()
}

// The hint has done to this plan all that it says, and nothing else.
pub spec fn is_truthful(hint: Hint, before: Plan) -> Bool {
  is_same_puzzle(hint.plan, before)
    and hint.who < before.passengers.size
    and hint.was_seated == (before.passengers[hint.who].seat is not none)
    and (every whom in hint.sent_back { whom != hint.who and whom < before.passengers.size })
    and every whom, was in before.passengers {
      now = hint.plan.passengers[whom]
      if whom == hint.who {
        now.seat is not none and now.seat != was.seat
      } else if hint.sent_back.has(whom) {
        now.seat is none and hint.plan.passengers[hint.who].clashes_with(was)
      } else {
        now == was
      }
    }
}

// `known` is any solution to the same puzzle. There's no hint for a plan that's solved.
pub fn next(plan: Plan, known: Plan, wishes: [Wish]) -> Hint? {
  claim if solves(known, plan) { (result is none) == is_a_solution(plan) }
  claim if solves(known, plan) and result is some(hint) { is_truthful(hint, plan) }

  // A hint never leads the player to a seat that no solution has.
  claim if solves(known, plan) and result is some(hint) {
    solves(hint.goal, plan) and hint.plan.passengers[hint.who] == hint.goal.passengers[hint.who]
  }

  // Work that's known to be right is left alone.
  claim if solves(known, plan) and leads_to(plan, known) and result is some(hint) {
    not hint.was_seated
  }

  // A hint that's sure moves somebody exactly when the seats so far can't work.
  claim if solves(known, plan) and result is some(hint) and hint.is_sure {
    hint.was_seated == not can_work(plan)
  }

  // When the conductor shows a newcomer to a seat, there's no mention of anyone being sent back.
  claim if solves(known, plan) and result is some(hint) {
    hint.was_seated or hint.sent_back.is_empty()
  }

  // Unless it owns that it isn't sure, it's right about the wishes, and keeps them within reach.
  claim if solves(known, plan) and result is some(hint) and hint.prospect != :unsure {
    (hint.prospect == :grantable) == can_grant(plan, wishes)
  }

  claim if solves(known, plan) and result is some(hint) and hint.prospect == :grantable {
    not hint.was_seated and can_grant(hint.plan, wishes)
  }

  // Nobody is told to give up on a wish that could still be granted.
  claim if solves(known, plan) and result is some(hint) and hint.prospect == :lost {
    hint.was_seated or not can_grant(hint.plan, wishes)
  }

  // Wishes never make it less sure whether seats can work.
  claim if result is some(hint) and not hint.is_sure { any_solution(plan, known) is :gave_up }

  if access.is_solved(plan) { return none }
  course = choose_course(plan, known, wishes)
  goal = course.goal
  if misplaced(plan, goal).first() is some(who) { return step_toward(plan, course, who) }
  prove every who in 0..plan.passengers.size { not is_misplaced(plan, goal, who) }

  // Somebody must be waiting, or else the plan would be solved.
  proof access.only_cells_matter(goal, plan)
  hint = step_toward(plan, Course { ..course, is_sure: true }, try bulkiest_waiting(plan))

  // The new seat is on the way to the goal, and opens no way that wasn't open before.
  prove if solves(known, plan) { finishes(hint.goal, hint.plan) }
  prove every other: Plan {
    if solves(known, plan) and finishes(other, hint.plan) { finishes(other, plan) }
  }

  hint
}

// Gives one passenger the seat that it has in the goal, and sends back whoever is in its way.
fn step_toward(plan: Plan, course: Course, who: Size) -> Hint {
  require who < plan.passengers.size and who < course.goal.passengers.size
  spec goal = course.goal
  claim result.who == who and result.goal == goal
  claim result.is_sure == course.is_sure and result.prospect == course.prospect
  claim if solves(goal, plan) { result.plan.passengers[who] == goal.passengers[who] }
  claim if solves(goal, plan) and plan.passengers[who] != goal.passengers[who] {
    is_truthful(result, plan)
  }

  claim if solves(goal, plan) and result.sent_back.first() is some(whom) {
    is_misplaced(plan, goal, whom)
  }

  settled = course.goal.passengers[who]
  var changed = copy plan, sent_back = List<Size>()
  for whom, other in plan.passengers {
    if whom != who and settled.clashes_with(other) {
      changed.unseat(whom)
      sent_back.push(whom)
    }
  }

  if settled.seat is some(seat) { _ = changed.seat(who, seat) }
  Hint {
    who,
    plan: changed,
    goal: course.goal,
    was_seated: plan.passengers[who].seat is not none,
    sent_back,
    is_sure: course.is_sure,
    prospect: course.prospect,
  }
}

// It would rather move nobody, and then just one passenger, before it falls back on what it knows.
// The wishes have a search of their own, so they take nothing from the one for any solution.
fn choose_course(plan: Plan, known: Plan, wishes: [Wish]) -> Course {
  claim if solves(known, plan) { solves(result.goal, plan) }
  claim if solves(known, plan) and leads_to(plan, known) { finishes(result.goal, plan) }
  claim if leads_to(plan, known) and result.goal != known {
    result.prospect == :grantable and not are_all(wishes, :granted, known)
  }

  claim if solves(known, plan) and result.is_sure and can_work(plan) { finishes(result.goal, plan) }
  claim if not result.is_sure { any_solution(plan, known) is :gave_up }
  claim if result.prospect == :lost { not can_grant(plan, wishes) }
  claim if solves(known, plan) and result.prospect == :grantable {
    finishes(result.goal, plan) and are_all(wishes, :granted, result.goal)
  }

  plain = any_solution(plan, known)
  granting: Outcome<Plan> = match plain {
    :hopeless => :hopeless
    :found(solution) if grants_all(solution, wishes) => :found(solution)
    else => search.finish(plan, tries_for_wishes, wishes: wishes)
  }

  if granting is :found(goal) { return Course { goal, is_sure: true, prospect: :grantable } }
  Course {
    goal: if plain is :found(solution) { solution } else { without_one(plan, known, wishes) },
    is_sure: plain is not :gave_up,
    prospect: if granting is :hopeless { :lost } else { :unsure },
  }
}

fn any_solution(plan: Plan, known: Plan) -> Outcome<Plan> {
  if leads_to(plan, known) { :found(known) } else { search.finish(plan, tries_as_it_is) }
}

// If someone has to move anyway, it's best done so that every wish can be granted.
fn without_one(plan: Plan, known: Plan, wishes: [Wish]) -> Plan {
  claim if solves(known, plan) { solves(result, plan) }

  strays = misplaced(plan, known)
  if strays.size == 1 and grants_all(known, wishes) { return known }
  for heeded in [wishes, []] {
    for who in strays {
      var without = copy plan
      without.unseat(who)
      if search.finish(without, tries_without_one, wishes: heeded) is :found(solution) {
        return solution
      }
    }
  }

  known
}

fn misplaced(plan: Plan, goal: Plan) -> List<Size> {
  everyone(plan).filter(who => is_misplaced(plan, goal, who))
}

fn is_misplaced(plan: Plan, goal: Plan, who: Size) -> Bool {
  passenger = plan.passengers[who]
  passenger.seat is not none and not passenger.has_cells_of(goal.passengers[who])
}

fn everyone(plan: Plan) -> List<Size> { List.filled_by(plan.passengers.size, who => who) }

fn waiting(plan: Plan) -> List<Size> {
  everyone(plan).filter(who => plan.passengers[who].seat is none)
}

fn bulkiest_waiting(plan: Plan) -> Size? {
  waiting(plan).max_by(who => plan.passengers[who].bulk())
}
