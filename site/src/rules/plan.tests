import ./samples { commuter, seat_at }

fn three_compys() -> Plan {
  Plan(Car { width: 4, height: 2, doors: [0], ferns: [Cell { x: 3, y: 1 }] }, [
    commuter(:compsognathus, 0, 1), commuter(:compsognathus, 1, 2), commuter(:compsognathus, 0, 2),
  ])
}

test "a seat can be used again from the stop where it's given up" {
  var plan = three_compys()
  expect plan.seat(0, seat_at(0, 0))
  expect plan.seat(1, seat_at(0, 0))
  expect plan.taken(0) == [Cell { x: 0, y: 0 }, Cell { x: 1, y: 0 }]
  expect plan.taken(2).is_empty()
}

test "a seat is refused if it's taken for any part of the ride" {
  var plan = three_compys()
  expect plan.seat(1, seat_at(0, 0))
  expect plan.refusal(2, seat_at(1, 0)) == :taken_by(1)
  expect not plan.seat(2, seat_at(1, 0))
  plan.unseat(1)
  expect plan.seat(2, seat_at(1, 0))
}

test "a passenger isn't in its own way" {
  var plan = three_compys()
  expect plan.seat(0, seat_at(0, 0))
  expect plan.seat(0, seat_at(1, 0))
}

test "nobody sits in a wall or a fern" {
  seat = each(
    seat_at(3, 0),
    seat_at(0, 0, facing: :west),
    seat_at(0, 0, facing: :north),
    seat_at(0, 1, facing: :south),
    seat_at(2, 1),
  )
  expect three_compys().refusal(0, seat) == :off_the_floor
}

test "of two restored seats that clash, the first is kept" {
  (left, right) = (seat_at(0, 0), seat_at(2, 0))
  expect three_compys().with_seats([left, right, right]).seats() == [left, right, none]
}

test "seats for a different number of commuters are ignored" {
  seats = List.filled(each(0, 2, 4), some(seat_at(0, 0)))
  expect three_compys().with_seats(seats) == three_compys()
}
