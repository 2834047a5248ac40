import ../rules/grid { Facing }
import ../rules/samples { code_of_the_pair, first, hinted_code_of_the_pair, seat_at }
import ../rules/search

// The first train has four commuters. Some of these seats are off its floor, which is 5 by 3.
type Who = Size where it < 4
type Column = Int where 0 <= it <= 5
type Row = Int where 0 <= it <= 3

type Step =
  | seat(Who, Column, Row, Facing)
  | unseat(Who)
  | clear
  | hint
  | undo
  | redo
  | link(is_hinted: Bool, agreed_to: Question?)

fn perform(edit attempt: Attempt, step: Step) {
  match step {
    :seat(who, x, y, facing) => _ = attempt.seat(who, seat_at(x, y, facing: facing))
    :unseat(who) => attempt.unseat(who)
    :clear => attempt.clear()
    :hint => _ = attempt.take_hint()
    :undo => attempt.undo()
    :redo => attempt.redo()
    :link(is_hinted, agreed_to) => {
      code = if is_hinted { hinted_code_of_the_pair } else { code_of_the_pair }
      _ = attempt.receive(code, agreed_to: agreed_to)
    }
  }
}

test "Undo and Redo move along a plain list of the plans so far" (steps: List<Step>) {
  var attempt = Attempt(first, Work {})
  var plans: List<Plan> = [attempt.plan], at = 0
  for step in steps {
    perform(edit attempt, step)
    if step == :undo {
      at = max(at - 1, 0)
    } else if step == :redo {
      at = min(at + 1, plans.size - 1)
    } else if attempt.plan != plans[at] {
      at += 1
      plans.truncate(at)
      plans.push(attempt.plan)
    }

    expect attempt.plan == plans[at]
    expect attempt.history.can_undo() == (at > 0)
    expect attempt.history.can_redo() == (at < plans.size - 1)
  }
}

// `counted` says, of each plan that Undo and Redo can reach, whether a hint has counted with it.
test "a hint counts until the car is empty, and comes back with its seats" (steps: List<Step>) {
  var attempt = Attempt(first, Work {})
  var counted: List<Bool> = [false], at = 0
  for step in steps {
    (before, did_count) = (attempt.plan.seats(), counted[at])
    perform(edit attempt, step)
    if attempt.plan.seats() != before {
      at += if step == :undo { -1 } else { 1 }
      if step is not :undo | :redo {
        counted.truncate(at)
        counted.push(step is :hint | :link(true, _))
      }

      is_empty = attempt.plan.seats().all(it => it is none)
      counted[at] = not is_empty and (counted[at] or did_count)
    }

    expect attempt.is_hinted == counted[at]
    expect Attempt(first, attempt.work()).is_hinted == counted[at]
  }
}

test "another tab's hint is taken up, even if it has left the seats as they were" {
  seats: List<Seat?> = [seat_at(0, 1), none, none, none]
  var attempt = Attempt(first, Work { seats })
  attempt.catch_up(Work { seats, is_hinted: true })
  expect attempt.is_hinted
  attempt.catch_up(Work {})
  expect attempt.is_hinted
  attempt.catch_up(Work { seats })
  expect not attempt.is_hinted
}

test "an empty car that was saved before hints were counted has none" {
  expect not Attempt(first, Work { seats: [none, none, none, none], is_hinted: true }).is_hinted
}

test "nothing changes during the journey, and then the work can go on" (steps: List<Step>) {
  var attempt = Attempt(first, Work { seats: Timetable(first).solution.seats() })

  // This leaves a step to undo and a step to redo.
  for step in [Step.unseat(0), :hint, :clear, :undo] { perform(edit attempt, step) }
  solved = copy attempt.plan
  expect attempt.depart()
  for step in steps {
    perform(edit attempt, step)
    expect attempt.plan == solved and attempt.film?.plan == solved
  }

  attempt.return_to_planning()
  attempt.undo()
  expect attempt.plan.seats().map(it => it is none) == [true, false, false, false]
}

test "a hint heads for the same solution as the one before" {
  var attempt = Attempt(first, Work { seats: [seat_at(0, 1), none, none, none] })
  _ = attempt.take_hint()
  goal = copy attempt.last_hint?.goal else panic("there's a hint")
  expect goal != Timetable(first).solution
  attempt.clear()
  _ = attempt.take_hint()
  expect attempt.last_hint?.goal == goal
}

test "once the car is cleared, hints stop heading for a solution that misses a wish" {
  timetable = Timetable(first)
  :found(poor) = search.finish(timetable.blank(), 1000, wishes: timetable.wishes, wanted: :missed)
    else panic("the wish can be missed")
  var attempt = Attempt(first, Work { seats: poor.seats() })
  attempt.unseat(0)
  _ = attempt.take_hint()
  expect attempt.last_hint?.prospect == :lost
  attempt.clear()
  _ = attempt.take_hint()
  expect attempt.last_hint?.prospect == :grantable and attempt.last_hint?.goal == timetable.solution
}
