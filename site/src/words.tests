import random
import ./rules/car { Car }
import ./rules/hint { Prospect }
import ./rules/samples { commuter, seat_at }
import ./rules/seats
import ./rules/service { Day }
import ./rules/timetable { Timetable }

fn rex_dot_and_ken() -> Plan {
  Plan(Car { width: 8, height: 4, doors: [2] }, [
    commuter(:tyrannosaurus, 0, 3), commuter(:diplodocus, 2, 5), commuter(:kentrosaurus, 0, 2),
  ])
}

test "a clash names only the track that the two have in common" {
  expect explain_refusal(rex_dot_and_ken(), 0, :taken_by(1))
    == "Rex would be sitting on Dot from Cycad Cross to Dig Site."
}

test "a hint says whom it sent back" {
  plan = rex_dot_and_ken()
  hint = Hint {
    who: 1,
    plan,
    goal: plan,
    was_seated: true,
    sent_back: [0, 2],
    is_sure: true,
    prospect: :lost,
  }

  expect explain_hint(hint)
    == "These seats can't work. The conductor moves Dot, and sends Rex and Ken back."
  expect explain_hint(Hint { ..hint, is_sure: false })
    == "The conductor isn't sure about these seats, but moves Dot, and sends Rex and Ken back."
}

test "a hint that moves nobody adds what it knows of the wishes" {
  plan = rex_dot_and_ken()
  (prospect, addition) = each(
    (Prospect.grantable, ""),
    (Prospect.lost, " Not every wish can be granted from here."),
    (Prospect.unsure, " The conductor isn't sure about the wishes."),
  )
  hint = Hint {
    who: 1,
    plan,
    goal: plan,
    was_seated: false,
    sent_back: [],
    is_sure: true,
    prospect,
  }

  expect explain_hint(hint) == "The conductor shows Dot to a seat.{addition}"
}

test "two doorways may be filled by one commuter, or by two" {
  var plan = Plan(Car { width: 6, height: 4, doors: [1, 4] }, [
    commuter(:stegosaurus, 0, 1), commuter(:compsognathus, 0, 1),
  ])

  blockage = Blockage { who: 0, errand: :leaving }
  trouble = "Stella can't get off at Basalt Bay, with no free floor to a door."
  expect plan.seat(0, seat_at(2, 3))
  expect explain_blockage(plan, blockage) == "{trouble} Stella is in the doorways."
  expect plan.seat(0, seat_at(1, 3)) and plan.seat(1, seat_at(4, 3))
  expect explain_blockage(plan, blockage) == "{trouble} Stella and Pip are in the doorways."
}

test "whenever no floor is lit, and only then, those at the doors are named" {
  set_time_limit(120s)
  blank = Timetable(Train { service: each(Service.all), day: 3 }).blank()
  var rng = random.new(1), seen = Set<Bool>()
  for _ in 0..50 {
    var plan = copy blank
    for who in 0..plan.passengers.size {
      if rng.choice(seats.open_seats(plan, who)) is some(seat) { expect plan.seat(who, seat) }
    }

    for blockage in access.blockages(plan) {
      stretch = blockage.errand.stretch(plan.passengers[blockage.who].ride)
      aisle = access.aisle_along(plan, stretch)
      is_dark = not plan.car.floor().any(cell => aisle.has(cell))
      addition = explain_blockage(plan, blockage).cut('.').1 else panic("it's a sentence")
      expect addition.is_empty() != is_dark
      for passenger in plan.passengers {
        is_at_a_door =
          passenger.cells().any(it => it.y == plan.car.height - 1 and plan.car.doors.has(it.x))
        expect addition.contains(passenger.species.commuter)
          == (is_dark and is_at_a_door and passenger.is_aboard(stretch))
      }

      seen.add(is_dark)
    }
  }

  expect seen.size == 2
}

test "every stop has a name, and every stretch of every day a headline" (day: Day) {
  for service in Service.all {
    expect Set.of(List.filled_by(service.stops, stop => "{letter(stop)}")).size == service.stops
    for stretch in 0..service.stretches() {
      expect headline(Train { service, day }, stretch).starts_with("In the paper")
    }
  }
}

test "the paper names everyone whose wish was missed, and nobody else" {
  var plan = rex_dot_and_ken()
  expect plan.seat(0, seat_at(0, 3)) and plan.seat(1, seat_at(3, 1)) and plan.seat(2, seat_at(5, 1))
  wishes = [0, 1, 2].map(who => Wish { who, kind: :corner })
  expect review(plan, wishes, 2)
    == "The wishes of Dot and Ken were missed. Two stars. For three, grant every wish."
}
