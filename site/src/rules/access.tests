import ./car { Car }
import ./samples { commuter, seat_at }

// The car is like this, with its door under the `d`, and the first passenger in the far corner.
//   . . 0 0
//   . . . F
//   d . . .
fn with_a_neighbor(boards: Int, leaves: Int) -> Plan {
  var plan = Plan(Car { width: 4, height: 3, doors: [0], ferns: [Cell { x: 3, y: 1 }] }, [
    commuter(:compsognathus, 1, 4),
    commuter(:pachycephalosaurus, boards, leaves),
  ])

  expect plan.seat(0, seat_at(2, 0))
  plan
}

// The neighbor lies right across the car, between the first passenger and the door.
fn walled_off(boards: Int, leaves: Int) -> Plan {
  var plan = with_a_neighbor(boards, leaves)
  expect plan.seat(1, seat_at(1, 1, facing: :south))
  plan
}

test "a neighbor is in the way only if it rides the first or the last stretch" {
  (boarding, leaving) =
    (Blockage { who: 0, errand: :boarding }, Blockage { who: 0, errand: :leaving })
  expect blockages(walled_off(0, 2)) == [boarding]
  expect blockages(walled_off(3, 5)) == [leaving]
  expect blockages(walled_off(1, 4)) == [boarding, leaving]
  expect is_solved(walled_off(0, 1)) and is_solved(walled_off(2, 3)) and is_solved(walled_off(4, 5))
}

test "a plan isn't solved while someone is on the platform" {
  plan = with_a_neighbor(0, 1)
  expect blockages(plan).is_empty() and not is_solved(plan)
}

test "sitting on the only doormat shuts everyone out" {
  var plan = with_a_neighbor(1, 2)
  expect plan.seat(1, seat_at(1, 2))
  expect blockages(plan).map(it => it.who) == [0, 1, 1]
}

test "the aisle doesn't slip between two corners" {
  aisle = Aisle(Car { width: 2, height: 2, doors: [0] }, [Cell { x: 0, y: 0 }, Cell { x: 1, y: 1 }])
  expect aisle.has(Cell { x: 0, y: 1 }) and not aisle.has(Cell { x: 1, y: 0 })
}

test "a passenger takes a shortest way" {
  plan = with_a_neighbor(0, 1)
  expect way_to(plan, plan.passengers[0], :leaving)?.size == 4
}
