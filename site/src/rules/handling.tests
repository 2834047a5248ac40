import ./samples { commuter, seat_at }

const small = Car { width: 5, height: 3, doors: [2] }

test "a seat slides in from each wall, and otherwise stays" {
  expect kept_inside(small, :pteranodon, seat_at(9, -4)) == seat_at(3, 1)
  expect kept_inside(small, :pteranodon, seat_at(-1, 2)) == seat_at(0, 1)
  expect kept_inside(small, :pteranodon, seat_at(2, 1)) == seat_at(2, 1)
}

test "turning about a tail leaves the tail where it is" {
  expect turned_about(seat_at(2, 1), Cell { x: 1, y: 1 }) == seat_at(1, 2, facing: :south)
}

test "a tap finds a free seat that covers the cell" {
  var plan = Plan(small, [commuter(:compsognathus, 0, 1), commuter(:pachycephalosaurus, 0, 1)])
  expect seat_over(plan, 1, Cell { x: 2, y: 0 }, :east) == seat_at(2, 0)
  expect plan.seat(0, seat_at(0, 0))
  expect seat_over(plan, 1, Cell { x: 2, y: 0 }, :east) == seat_at(3, 0)
}
