import random
import ./samples { first, seat_at }
import ./seats
import ./service { Service, Train }
import ./timetable { Timetable }

fn finish_by_hints(train: Train, mess: Int) {
  timetable = Timetable(train)
  var rng = random.new(mess), plan = timetable.blank()
  for who in everyone(plan) {
    if rng.choice(seats.open_seats(plan, who)) is some(seat) { expect plan.seat(who, seat) }
  }

  var goal = copy timetable.solution, hints = 0
  while next(plan, goal, timetable.wishes) is some(hint) {
    (plan, goal) = (hint.plan, hint.goal)
    hints += 1
    expect hints <= 2 * plan.passengers.size
  }

  expect access.is_solved(plan)
}

test "hints finish any puzzle, whatever mess the player has made" {
  set_time_limit(120s)
  finish_by_hints(Train { service: each(Service.all), day: 2 }, each(0..4))
}

test "they do so on any day" (train: Train, mess: Int) {
  set_time_limit(120s)
  finish_by_hints(train, mess)
}

test "a hint keeps work that leads to a different solution" {
  timetable = Timetable(first)
  var plan = timetable.blank()
  expect plan.seat(0, seat_at(0, 1))
  expect misplaced(plan, timetable.solution) == [0]
  hint = next(plan, timetable.solution, timetable.wishes) else panic("there's a hint")
  expect hint.who != 0 and not hint.was_seated and hint.plan.passengers[0] == plan.passengers[0]
}

// What a hint does about each lawful first seat of each large commuter, on a service's first days.
fn first_seats(service: Service, days: Int) -> Map<Text, Int> {
  var tally = Map<Text, Int>()
  for day in 1..=days {
    timetable = Timetable(Train { service, day })
    blank = timetable.blank()
    for who in everyone(blank).filter(it => blank.passengers[it].bulk() >= 12) {
      for seat in seats.open_seats(blank, who) {
        var plan = copy blank
        expect plan.seat(who, seat)
        hint = next(plan, timetable.solution, timetable.wishes) else panic("there's a hint")
        outcome = if not hint.is_sure {
          "unsure"
        } else if hint.was_seated {
          "moved"
        } else {
          "kept"
        }

        tally.get_or_insert(outcome, 0) += 1
        if hint.prospect == :unsure { tally.get_or_insert("unsure of wishes", 0) += 1 }
      }
    }
  }

  tally
}

// The numbers that can be finished were counted apart from this program.
test "a hint keeps every good first seat on the two largest trains, and is sure of the bad ones" {
  set_time_limit(300s)
  (service, good) = each((Service.express, 2343), (Service.rush, 2310))
  tally = first_seats(service, 60)
  expect tally.get("kept") == good and not tally.has("unsure")

  // One in twenty of all these seats may leave it unsure about the wishes. This allows fewer.
  expect (tally.get("unsure of wishes") else 0) * 20 <= good
}

// Every solution, found by trying each free seat for each waiting passenger in turn.
fn solutions(plan: Plan) -> List<Plan> {
  if not access.is_passable(plan) { return [] }
  who = waiting(plan).first() else return [plan]
  seats.open_seats(plan, who).flat_map(seat => {
    var further = copy plan
    if further.seat(who, seat) { solutions(further) } else { List<Plan>() }
  })
}

test "hints grant every wish just when the first seat allows it, and say so when it doesn't" {
  set_time_limit(120s)
  var seen = Set<Prospect>()
  for day in 1..=4 {
    timetable = Timetable(Train { service: :dawn, day })
    (blank, wishes) = (timetable.blank(), timetable.wishes)
    all = solutions(blank)
    for who in everyone(blank) {
      for seat in seats.open_seats(blank, who) {
        var plan = copy blank, goal = copy timetable.solution
        expect plan.seat(who, seat)
        ways = all.filter(it => leads_to(plan, it))
        if ways.is_empty() { continue }
        is_grantable = ways.any(it => grants_all(it, wishes))
        while next(plan, goal, wishes) is some(hint) {
          expect hint.prospect == if is_grantable { :grantable } else { :lost }
          expect not hint.was_seated
          seen.add(hint.prospect)
          (plan, goal) = (hint.plan, hint.goal)
        }

        expect grants_all(plan, wishes) == is_grantable
      }
    }
  }

  expect seen.size == 2
}

test "a hint that moves the only one who's seated leaves every wish within reach" {
  set_time_limit(120s)
  timetable = Timetable(Train { service: each(Service.all), day: 1 })
  for seat in seats.open_seats(timetable.blank(), 0) {
    var plan = timetable.blank()
    expect plan.seat(0, seat)
    hint = next(plan, timetable.solution, timetable.wishes) else panic("there's a hint")
    if hint.was_seated { expect grants_all(hint.goal, timetable.wishes) }
  }
}

test "a hint moves someone who's sitting on the only doormat" {
  timetable = Timetable(first)
  var plan = timetable.blank()
  expect plan.seat(3, seat_at(2, 2))
  hint = next(plan, timetable.solution, timetable.wishes) else panic("there's a hint")
  expect hint.who == 3 and hint.was_seated and access.is_passable(hint.plan)
}

test "if moving one passenger is enough, the rest of the player's work stays" {
  timetable = Timetable(first)
  plan = timetable.blank().with_seats([seat_at(0, 1), none, none, seat_at(2, 2)])
  expect misplaced(plan, timetable.solution) == [0, 3]
  hint = next(plan, timetable.solution, timetable.wishes) else panic("there's a hint")
  expect hint.who == 3 and hint.goal.passengers[0] == plan.passengers[0]
}

test "a passenger that covers the right cells is left alone, whichever way it faces" {
  timetable = Timetable(Train { service: :early, day: 1 })
  boris = 1
  seat = timetable.solution.passengers[boris].seat else panic("a solution seats everyone")
  var plan = timetable.blank()
  expect plan.seat(boris, seat.turned().turned())
  expect misplaced(plan, timetable.solution).is_empty()
}

test "there's no hint for a solved puzzle" {
  solution = Timetable(first).solution
  expect next(solution, solution, Timetable(first).wishes) is none
}
