import random
import ./samples { seat_at }
import ./service { Day, Service, Train }
import ./timetable { Timetable }
import ./wish { Kind }

// This tries every free seat for each waiting passenger in turn, and has none of the search's
// tricks.
fn can_be_finished(plan: Plan, wishes: [Wish] = [], wanted: State = :granted) -> Bool {
  if not access.is_passable(plan) { return false }
  who = plan.passengers.find_where(it => it.seat is none)
    else return wishes.all(it => it.state(plan) == wanted)
  seats.open_seats(plan, who).any(seat => {
    var further = copy plan
    further.seat(who, seat) and can_be_finished(further, wishes: wishes, wanted: wanted)
  })
}

// Returns whether the plan can work.
fn compare(plan: Plan) -> Bool {
  outcome = finish(plan, 100_000)
  expect outcome is not :gave_up and (outcome is :found(_)) == can_be_finished(plan)
  outcome is :found(_)
}

test "the search agrees with a plain one on every first seat of the first train" {
  set_time_limit(120s)
  blank = Timetable(Train { service: :dawn, day: 1 }).blank()
  var answers = Set<Bool>()
  for who in 0..blank.passengers.size {
    for seat in seats.open_seats(blank, who) {
      var plan = copy blank
      expect plan.seat(who, seat)
      answers.add(compare(plan))
    }
  }

  expect answers.size == 2
}

test "it does so on any train, when one of the last four is seated at random" (
  train: Train,
  seed: Int,
) {
  set_time_limit(120s)
  var plan = Timetable(train).solution, rng = random.new(seed)
  last_four = rng.sample(List.filled_by(plan.passengers.size, who => who), 4)
  for who in last_four { plan.unseat(who) }
  seat = rng.choice(seats.open_seats(plan, last_four[0])) else panic("its own seat is free")
  expect plan.seat(last_four[0], seat)
  _ = compare(plan)
}

test "it does so when any wish has to be granted, or missed" {
  set_time_limit(120s)
  (kind, wanted) = (each(Kind.all), each(State.granted, :missed))
  var rng = random.new(1), answers = Set<Bool>()
  for day in 1..=12 {
    var plan = Timetable(Train { service: :early, day }).solution
    last_three = rng.sample(List.filled_by(plan.passengers.size, who => who), 3)
    for who in last_three { plan.unseat(who) }
    for who in 0..plan.passengers.size {
      if who == last_three[0] { continue }
      named = if kind.names_someone() { some(last_three[0]) } else { none }
      wishes = [Wish { who, kind, named }]
      outcome = finish(plan, 100_000, wishes: wishes, wanted: wanted)
      expect outcome is not :gave_up
      expect (outcome is :found(_)) == can_be_finished(plan, wishes: wishes, wanted: wanted)
      answers.add(outcome is :found(_))
    }
  }

  expect answers.size == 2
}

test "a search that's cut short doesn't call the seats hopeless, even if they are" {
  var plan = Timetable(Train { service: :dawn, day: 1 }).blank()
  expect plan.seat(0, seat_at(1, 1))
  expect finish(plan, 1) is :gave_up and finish(plan, 100) is :hopeless
}

test "every train's car is small enough to search" {
  expect squares.has_room_for(Timetable(Train { service: each(Service.all), day: 1 }).solution.car)
}
