import ./samples { code_of_the_pair, first, seat_at, the_pair }
import ./service { Day, Service }
import ./timetable { Timetable }

type Column = Int where 0 <= it < 8
type Row = Int where 0 <= it < 4

test "any seating of any train comes back from its code" (
  service: Service,
  tries: List<(u8, Column, Row, Facing)>,
  is_hinted: Bool,
) {
  train = Train { service, day: 37 }
  blank = Timetable(train).blank()
  var plan = copy blank
  for (who, x, y, facing) in tries {
    _ = plan.seat(Int(who) % plan.passengers.size, seat_at(x, y, facing: facing))
  }

  seating = Seating { plan, is_hinted }
  expect read(train, blank, write(train, seating)) == seating
}

test "a code that's cut short, added to or wrong in one place isn't read" {
  (blank, code) = (Timetable(first).blank(), code_of_the_pair)
  expect read(first, blank, code)?.plan.seats() == the_pair
  for at in 0..code.size {
    (before, after) = (code[..at], code[at + 1..])
    expect read(first, blank, before) is none and read(first, blank, before + after) is none
    for mark in "0123456789abcdefhnswE-. é🦕".chars {
      changed = "{before}{mark}{after}"
      expect changed == code or read(first, blank, changed) is none
      expect read(first, blank, "{code}{mark}") is none
    }
  }
}

test "nor is any other text" (code: Text) {
  expect read(first, Timetable(first).blank(), code) is none
}

test "nor is another puzzle's code, even if its seats would fit" (day: Day) {
  code = read(Train { ..first, day }, Timetable(first).blank(), code_of_the_pair)
  expect (code is none) == (day != 1)
}

// These have Val on Terry, Terry partly in the wall, Terry far outside, and a format yet to come.
test "a right checksum doesn't get part of a seating in" {
  code = each(
    "n52w52e------8445c20b",
    "n52e13e------3658c24c",
    "n92w13e------1009de18",
    "x52w13e------01e1ea9e",
  )
  expect read(first, Timetable(first).blank(), code) is none
}
