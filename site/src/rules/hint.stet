// Hints. A puzzle has many solutions, so a hint heads for one that keeps the player's work if it
// can.
import ./access
import ./plan { Plan }
import ./seats

// `plan` has `who` in its new seat. `goal` is the solution that this is a step toward, which the
// next hint starts from.
pub data Hint { who: Size, plan: Plan, goal: Plan, was_seated: Bool, sent_back: List<Size> }

// These limit how many seats a search tries, so that the page doesn't stall.
const tries_as_it_is = 600
const tries_without_one = 100

// `known` is any solution to the same puzzle. There's no hint for a plan that's solved.
pub fn next(plan: Plan, known: Plan) -> Hint? {
  if access.is_solved(plan) { return none }
  goal = choose_goal(plan, known)
  who = if misplaced(plan, goal).first() is some(first) {
    first
  } else {
    try bulkiest_waiting(plan)
  }

  seat = goal.passengers[who].seat else panic("a solution seats everyone")
  var changed = copy plan, sent_back = List<Size>()
  while changed.refusal(who, seat) is some(:taken_by(whom)) {
    changed.unseat(whom)
    sent_back.push(whom)
  }

  if not changed.seat(who, seat) { panic("a solution's seats are on the floor") }
  Hint { who, plan: changed, goal, was_seated: plan.passengers[who].seat is not none, sent_back }
}

// It would rather move nobody, and then just one passenger, before it falls back on what it knows.
fn choose_goal(plan: Plan, known: Plan) -> Plan {
  suspects = misplaced(plan, known)
  if suspects.is_empty() { return known }
  if completed(plan, tries_as_it_is) is some(solution) { return solution }
  for who in suspects {
    var without = copy plan
    without.unseat(who)
    if completed(without, tries_without_one) is some(solution) { return solution }
  }

  known
}

// A shape with some symmetry can cover the same cells from two seats, and either will do.
fn misplaced(plan: Plan, goal: Plan) -> List<Size> {
  everyone(plan).filter(who => {
    wanted = goal.passengers[who].cells()
    not plan.passengers[who].cells().all(cell => wanted.has(cell))
  })
}

fn everyone(plan: Plan) -> List<Size> { List.filled_by(plan.passengers.size, who => who) }

fn waiting(plan: Plan) -> List<Size> {
  everyone(plan).filter(who => plan.passengers[who].seat is none)
}

fn bulkiest_waiting(plan: Plan) -> Size? {
  waiting(plan).max_by(who => plan.passengers[who].bulk())
}

fn completed(take plan: Plan, limit: Int) -> Plan? {
  var tries = limit
  if access.is_passable(plan) and fill(edit plan, edit tries) { plan } else { none }
}

// Backtracks, always seating next whoever has the fewest choices.
fn fill(edit plan: Plan, edit tries: Int) -> Bool {
  choices = waiting(plan).map(who => (who, seats.open_seats(plan, who)))
  (who, open) = choices.min_by(it => it.1.size) else return true
  for seat in seats.snuggest_first(plan, who, open) {
    if tries == 0 { break }
    tries -= 1
    if seats.try_seat(edit plan, who, seat) and fill(edit plan, edit tries) { return true }
    plan.unseat(who)
  }

  false
}
