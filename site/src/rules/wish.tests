import ./passenger { Seat }
import ./samples { seat_at }
import ./service { Service, Train }
import ./timetable { Timetable }

fn first_day(service: Service, seats: [Seat?]) -> Plan {
  plan = Timetable(Train { service, day: 1 }).blank().with_seats(seats)
  expect plan.seats() == seats
  plan
}

// As "column,row", counting from 1.
fn squares_of(plan: Plan, who: Size) -> Text {
  plan.passengers[who].cells().map(it => "{it.x + 1},{it.y + 1}").sorted().join(" ")
}

fn state(plan: Plan, who: Size, kind: Kind, named: Size? = none) -> State {
  Wish { who, kind, named }.state(plan)
}

test "a wish is open until everyone it concerns is seated, and then granted or missed" {
  (terry, val, percy, hank) = (0, 1, 2, 3)
  var plan = first_day(:dawn, [seat_at(4, 1, facing: :west), seat_at(0, 2), seat_at(1, 1), none])
  expect [terry, val, percy].map(who => squares_of(plan, who))
    == ["4,2 5,1 5,2 5,3", "1,2 1,3 2,3", "1,1 2,1 2,2 3,2"]
  expect state(plan, percy, :chat, named: hank) == :open
  expect state(plan, percy, :peace, named: hank) == :open
  expect state(plan, hank, :corner) == :open and state(plan, hank, :peace, named: percy) == :open

  expect plan.seat(hank, seat_at(3, 1, facing: :south))
  expect squares_of(plan, hank) == "4,1 4,2 4,3 5,1 5,3"
  expect state(plan, percy, :chat, named: hank) == :granted
  expect state(plan, val, :peace, named: terry) == :granted
  expect state(plan, val, :corner) == :granted
  expect state(plan, hank, :warm_seat, named: terry) == :granted
  expect state(plan, val, :chat, named: terry) == :missed
  expect state(plan, terry, :peace, named: percy) == :missed
  expect state(plan, hank, :warm_seat, named: val) == :missed
}

test "touching is side to side, and never corner to corner" {
  (boris, val) = (1, 2)
  var plan = first_day(:early, [none, seat_at(3, 0), none, none, none, none])
  expect plan.car.ferns == [Cell { x: 1, y: 0 }] and squares_of(plan, boris) == "3,1 4,1 5,1"
  expect state(plan, boris, :snack) == :granted and state(plan, boris, :corner) == :missed
  expect plan.seat(boris, seat_at(5, 0))
  expect state(plan, boris, :snack) == :missed and state(plan, boris, :corner) == :granted
  expect plan.seat(boris, seat_at(3, 1))
  expect state(plan, boris, :snack) == :missed and state(plan, boris, :corner) == :missed

  expect plan.seat(val, seat_at(6, 0, facing: :west))
  expect squares_of(plan, val) == "6,1 7,1 7,2"
  expect state(plan, boris, :peace, named: val) == :granted
  expect state(plan, boris, :chat, named: val) == :missed
}
