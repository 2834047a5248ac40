// This says whether a plan is solved without using the rules' code. It paints each stretch on a
// grid of letters, and pours water in at the doors.
fn is_solved_on_paper(plan: Plan, stretches: Int) -> Bool {
  for stretch in 0..stretches {
    var paper = List.filled(plan.car.height, List.filled(plan.car.width, '.'))
    for fern in plan.car.ferns { paper[fern.y][fern.x] = 'F' }
    aboard = plan.passengers.filter(it => it.ride.boards <= stretch and stretch < it.ride.leaves)
    for cell in aboard.flat_map(it => it.cells()) {
      if paper[cell.y][cell.x] != '.' { return false }
      paper[cell.y][cell.x] = 'D'
    }

    for x in plan.car.doors { pour(edit paper, x, plan.car.height - 1) }
    for passenger in aboard {
      is_at_a_stop = passenger.ride.boards == stretch or passenger.ride.leaves == stretch + 1
      if is_at_a_stop and not passenger.cells().any(cell => is_by_water(paper, cell)) {
        return false
      }
    }
  }

  true
}

const sides = [(1, 0), (-1, 0), (0, 1), (0, -1)]

fn letter_at(paper: [List<Char>], x: Int, y: Int) -> Char? { (try paper.get(y)).get(x) }

fn pour(edit paper: List<List<Char>>, x: Int, y: Int) {
  if letter_at(paper, x, y) != '.' { return }
  paper[y][x] = '~'
  for (across, down) in sides { pour(edit paper, x + across, y + down) }
}

fn is_by_water(paper: [List<Char>], cell: Cell) -> Bool {
  sides.any(((across, down)) => letter_at(paper, cell.x + across, cell.y + down) == '~')
}

fn check(train: Train) {
  plan = Timetable(train).solution
  expect plan.passengers.size == train.service.commuters
  expect plan.passengers.all(it => it.seat is not none and it.ride.leaves < train.service.stops)
  expect Set.of(plan.passengers.map(it => it.species)).size == train.service.commuters
  expect is_fair(plan, train.service)
  floor = train.service.width * train.service.height - train.service.ferns
  expect plan.car.floor().size == floor and plan.passengers.sum(it => it.cells().size) > floor
  expect is_solved_on_paper(plan, train.service.stretches())
}

test "each service's first days are full, fair and solved" {
  set_time_limit(120s)
  for service in Service.all {
    for day in 1..=12 { check(Train { service, day }) }
  }
}

test "so is the last day that there could be" {
  check(Train { service: :express, day: Int.max_value() })
}

test "so is any day that a link may name" (train: Train) {
  set_time_limit(120s)
  check(train)
}

test "a train is the same each time, and different the next day" {
  today = Timetable(Train { service: :early, day: 4 })
  expect today == Timetable(Train { service: :early, day: 4 })
  expect today.blank() != Timetable(Train { service: :early, day: 5 }).blank()
}

test "the rules agree with the paper when one passenger is moved" {
  solution = Timetable(Train { service: :stopping, day: 1 }).solution
  var verdicts = Set<Bool>()
  for who in 0..solution.passengers.size {
    var plan = copy solution
    plan.unseat(who)
    for seat in seats.open_seats(plan, who) {
      expect plan.seat(who, seat)
      expect access.is_solved(plan) == is_solved_on_paper(plan, 4)
      verdicts.add(access.is_solved(plan))
    }
  }

  expect verdicts.size == 2
}
