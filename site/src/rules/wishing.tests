import ./service { Service, Train }
import ./timetable { Timetable }

// This is worded from the rules, and has none of the generator's helpers.
fn check(timetable: Timetable) {
  (wishes, passengers) = (timetable.wishes, timetable.solution.passengers)
  expect wishes.size == Int(timetable.train.service) + 1
  expect Set.of(wishes.map(it => it.who)).size == wishes.size
  for wish in wishes {
    expect wish.state(timetable.solution) == :granted and wish.state(timetable.blank()) == :open
    whom = wish.named else continue
    expect not wishes.any(it => it.who == whom and it.named == wish.who)
    (ours, theirs) = (passengers[wish.who].ride, passengers[whom].ride)
    if wish.kind == :warm_seat {
      expect theirs.leaves == ours.boards
    } else {
      expect max(ours.boards, theirs.boards) < min(ours.leaves, theirs.leaves)
    }
  }
}

test "any day has its full number of proper wishes" (train: Train) {
  set_time_limit(120s)
  check(Timetable(train))
}

test "on the first hundred days, wishes can usually be missed, and every kind comes up" {
  set_time_limit(300s)
  service = each(Service.all)
  var days_that_matter = 0, kinds = Set<Kind>()
  for day in 1..=100 {
    timetable = Timetable(Train { service, day })
    check(timetable)
    for wish in timetable.wishes { kinds.add(wish.kind) }
    can_miss = timetable.wishes.any(wish => {
      search.finish(timetable.blank(), 5_000, wishes: [wish], wanted: :missed) is :found(_)
    })

    if can_miss { days_that_matter += 1 }
  }

  expect days_that_matter >= if service == :dawn { 60 } else { 90 }
  expect Kind.all.all(it => kinds.has(it) == (it != :snack or service.ferns > 0))
}
