// A link names a train and a day, and seats are matched to commuters only by their position. So a
// puzzle that has been published must never change, and these tests pin them as first published.
//
// If one fails, a change has broken people's links and saved work. Undo it, and don't copy the new
// answer here. A different kind of puzzle needs a new service, at the end of the table.
import codec
import sha256
import ./grid { Cell }
import ./link
import ./service { Service, Train }
import ./species { Species }
import ./timetable { Timetable }

fn list_cells(cells: [Cell]) -> Text { cells.map(it => "{it.x},{it.y}").sorted().join(" ") }

// All that a player is given, apart from the wishes.
fn describe(train: Train) -> Text {
  plan = Timetable(train).blank()
  car = plan.car
  doors = car.doors.map(x => "{x}").join(" ")
  tickets = plan.passengers.map(it => "{it.species.commuter} {it.ride.boards}-{it.ride.leaves}")
  "{car.width}x{car.height}, doors [{doors}], ferns [{list_cells(car.ferns)}]: {tickets.join(", ")}"
}

test "each link to day 1 gives the puzzle that it always has" {
  expect Service.all.map(service => "{service.name} {describe(Train { service, day: 1 })}") == [
    "dawn 5x3, doors [2], ferns []: Terry 0-1, Val 0-1, Percy 0-2, Hank 1-2",
    "early 7x3, doors [1 5], ferns [1,0]: Dot 0-1, Boris 0-2, Val 0-2, Gail 1-3, Terry 1-3, Stella 2-3",
    "stopping 6x4, doors [1 4], ferns [2,0]: Ken 0-1, Stella 0-2, Pip 0-3, Val 0-3, Rex 1-2, Trish 2-4, Terry 2-4, Brenda 3-4",
    "rush 7x4, doors [1 5], ferns [1,0]: Terry 0-1, Rex 0-2, Boris 0-3, Gail 0-3, Hank 1-2, Pip 2-5, Ken 2-5, Stella 2-5, Dot 3-4, Val 4-5",
    "express 8x4, doors [2 5], ferns [0,0 3,0]: Hank 0-1, Rex 0-1, Ken 0-2, Brenda 0-3, Dot 1-2, Percy 2-4, Gail 2-5, Boris 2-5, Pip 2-5, Stella 3-5, Terry 3-5, Trish 4-5",
  ]
}

// This stands for a service's first forty puzzles, and a few distant ones.
fn fingerprint(service: Service, put_in_words: fn(Train) -> Text) -> Text {
  days = List.filled_by(40, i => i + 1) + [365, 2.pow(32), 2.pow(53) + 1, Int.max_value()]
  puzzles = days.map(day => put_in_words(Train { service, day }))
  codec.hex(sha256.sha256(puzzles.join("\n"))[..8])
}

test "so do the links to later days" {
  set_time_limit(120s)
  (service, published) = each(
    (Service.dawn, "2e7a44fa91496eda"),
    (Service.early, "710cfeb697a664ba"),
    (Service.stopping, "aa25f3d8f40aed4b"),
    (Service.rush, "ad25bad02268e78e"),
    (Service.express, "6d59dbc49d30dde2"),
  )
  expect fingerprint(service, describe) == published
}

// Wishes are drawn from the generator's own solution, so that can't change either.
fn list_wishes(train: Train) -> Text {
  timetable = Timetable(train)
  names = timetable.solution.passengers.map(it => "{it.species.commuter}")
  timetable.wishes
    .map(wish => {
      "{names[wish.who]} {wish.kind.name}"
        + if wish.named is some(whom) { " {names[whom]}" } else { "" }
    })
    .join(", ")
}

test "day 1 has the wishes that it always has" {
  expect Service.all.map(service => list_wishes(Train { service, day: 1 })) == [
    "Val corner",
    "Dot corner, Terry corner",
    "Pip chat Rex, Trish snack, Terry chat Pip",
    "Boris chat Rex, Pip warm_seat Hank, Dot warm_seat Boris, Val corner",
    "Hank chat Ken, Brenda corner, Boris chat Percy, Pip chat Boris, Stella warm_seat Brenda",
  ]
}

test "so do later days" {
  set_time_limit(120s)
  (service, published) = each(
    (Service.dawn, "2f0776c560d28689"),
    (Service.early, "5a03c7508597b770"),
    (Service.stopping, "946e6988280093c5"),
    (Service.rush, "1e0a85d9fe81026a"),
    (Service.express, "cfcbf0e43bcd3738"),
  )
  expect fingerprint(service, list_wishes) == published
}

test "Dawn repeats itself as often as the README says" {
  set_time_limit(120s)
  (nineteenth, repeat) = (Train { service: :dawn, day: 19 }, Train { service: :dawn, day: 24 })
  expect describe(nineteenth) == "5x3, doors [2], ferns []: Ken 0-1, Gail 0-2, Rex 1-2, Boris 1-2"
  expect describe(repeat) == describe(nineteenth)
  expect (list_wishes(nineteenth), list_wishes(repeat)) == ("Gail chat Rex", "Rex peace Gail")

  // Dawn's car never changes, and the order in which its commuters are listed doesn't matter.
  days = List.filled_by(1000, i => Train { service: :dawn, day: i + 1 })
  puzzles = days.map(train => {
    Timetable(train)
      .blank().passengers
      .map(it => "{it.species.commuter} {it.ride.boards}-{it.ride.leaves}")
      .sorted()
      .join(", ")
  })

  with_wishes = List.filled_by(365, i => "{puzzles[i]} {list_wishes(days[i])}")
  expect 365 - Set.of(puzzles[..365]).size == 46 and 365 - Set.of(with_wishes).size == 6
  expect 1000 - Set.of(puzzles).size == 284
}

// A saved seat says where the pivot is, so moving a pivot would move whoever had been seated.
test "each commuter has the shape and the pivot that it always has" {
  expect Species.all.map(it => "{it.commuter} {list_cells(it.shape())}") == [
    "Pip 0,0 1,0",
    "Val 0,-1 0,0 1,0",
    "Boris -1,0 0,0 1,0",
    "Trish 0,0 0,1 1,0 1,1",
    "Percy -1,-1 0,-1 0,0 1,0",
    "Terry 0,-1 0,0 0,1 1,0",
    "Gail -1,0 0,0 1,-1 1,0",
    "Hank -1,-1 -1,0 0,0 1,-1 1,0",
    "Rex 0,-1 0,-2 0,0 1,0 2,0",
    "Stella -1,0 0,-1 0,0 1,-1 1,0 2,0",
    "Ken -1,0 -2,0 0,-1 0,0 0,1 1,0",
    "Dot -1,-1 -1,0 0,0 1,0 2,0 2,1",
    "Brenda -1,-1 -1,0 0,-1 0,0 1,0 2,-1 2,0",
  ]
}

// These were worked out by hand, with zlib's CRC-32.
test "a link's code gives the seats that it always has" {
  for (service, day, code, published) in [
    (Service.dawn, 1, "n52w13e------15039399", "Terry 4,1 west; Val 0,2 east"),
    (Service.dawn, 1, "h52w13e------b5e64c44", "Terry 4,1 west; Val 0,2 east; hinted"),
    (Service.dawn, 19, "n------------0f1feff8", ""),
    (
      Service.express,
      1,
      "h32n14e62e83n33e31w62n53s44n83n13e22n1c8de444",
      "Hank 2,1 north; Rex 0,3 east; Ken 5,1 east; Brenda 7,2 north; Dot 2,2 east; Percy 2,0 west; Gail 5,1 north; Boris 4,2 south; Pip 3,3 north; Stella 7,2 north; Terry 0,2 east; Trish 1,1 north; hinted",
    ),
  ] {
    train = Train { service, day }
    seating = link.read(train, Timetable(train).blank(), code) else panic("it can be read")
    var parts = seating.plan.passengers.filter_map(it => {
      seat = try it.seat
      some("{it.species.commuter} {seat.pivot.x},{seat.pivot.y} {seat.facing.name}")
    })

    if seating.is_hinted { parts.push("hinted") }
    expect parts.join("; ") == published
  }
}
