import random
import ./samples { seat_at }
import ./seats
import ./service { Service, Train }
import ./timetable { Timetable }

const first = Train { service: :dawn, day: 1 }

fn finish_by_hints(train: Train, mess: Int) {
  timetable = Timetable(train)
  var rng = random.new(mess), plan = timetable.blank()
  for who in everyone(plan) {
    if rng.choice(seats.open_seats(plan, who)) is some(seat) { expect plan.seat(who, seat) }
  }

  var goal = copy timetable.solution, hints = 0
  while next(plan, goal) is some(hint) {
    (plan, goal) = (hint.plan, hint.goal)
    hints += 1
    expect hints <= 2 * plan.passengers.size
  }

  expect access.is_solved(plan)
}

test "hints finish any puzzle, whatever mess the player has made" {
  set_time_limit(120s)
  finish_by_hints(Train { service: each(Service.all), day: 2 }, each(0..4))
}

test "they do so on any day" (train: Train, mess: Int) {
  set_time_limit(120s)
  finish_by_hints(train, mess)
}

test "a hint keeps work that leads to a different solution" {
  timetable = Timetable(first)
  var plan = timetable.blank()
  expect plan.seat(0, seat_at(0, 1))
  expect misplaced(plan, timetable.solution) == [0]
  hint = next(plan, timetable.solution) else panic("there's a hint")
  expect hint.who != 0 and not hint.was_seated and hint.plan.passengers[0] == plan.passengers[0]
}

// What a hint does about each lawful first seat of each large commuter, on a service's first days.
fn first_seats(service: Service, days: Int) -> Map<Text, Int> {
  var tally = Map<Text, Int>()
  for day in 1..=days {
    timetable = Timetable(Train { service, day })
    blank = timetable.blank()
    for who in everyone(blank).filter(it => blank.passengers[it].bulk() >= 12) {
      for seat in seats.open_seats(blank, who) {
        var plan = copy blank
        expect plan.seat(who, seat)
        hint = next(plan, timetable.solution) else panic("there's a hint")
        outcome = if not hint.is_sure {
          "unsure"
        } else if hint.was_seated {
          "moved"
        } else {
          "kept"
        }

        tally.get_or_insert(outcome, 0) += 1
      }
    }
  }

  tally
}

// The numbers that can be finished were counted apart from this program.
test "a hint keeps every good first seat on the two largest trains, and is sure of the bad ones" {
  set_time_limit(300s)
  (service, good) = each((Service.express, 2343), (Service.rush, 2310))
  tally = first_seats(service, 60)
  expect tally.get("kept") == good and not tally.has("unsure")
}

test "a hint moves someone who's sitting on the only doormat" {
  timetable = Timetable(first)
  var plan = timetable.blank()
  expect plan.seat(3, seat_at(2, 2))
  hint = next(plan, timetable.solution) else panic("there's a hint")
  expect hint.who == 3 and hint.was_seated and access.is_passable(hint.plan)
}

test "if moving one passenger is enough, the rest of the player's work stays" {
  timetable = Timetable(first)
  plan = timetable.blank().with_seats([seat_at(0, 1), none, none, seat_at(2, 2)])
  expect misplaced(plan, timetable.solution) == [0, 3]
  hint = next(plan, timetable.solution) else panic("there's a hint")
  expect hint.who == 3 and hint.goal.passengers[0] == plan.passengers[0]
}

test "a passenger that covers the right cells is left alone, whichever way it faces" {
  timetable = Timetable(Train { service: :early, day: 1 })
  boris = 1
  seat = timetable.solution.passengers[boris].seat else panic("a solution seats everyone")
  var plan = timetable.blank()
  expect plan.seat(boris, seat.turned().turned())
  expect misplaced(plan, timetable.solution).is_empty()
}

test "there's no hint for a solved puzzle" {
  solution = Timetable(first).solution
  expect next(solution, solution) is none
}
