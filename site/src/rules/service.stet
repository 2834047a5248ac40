// The morning's five trains, from the quietest to the most crowded.
import json { Json }

// `crowding` is the percentage of the floor, over the whole trip, that the generator tries to fill.
pub table Service | departs: Str | title: Str | width: Int | height: Int | doors: [Int] | ferns: Int
    | stops: Int | commuters: Int | crowding: Int | wishes: Int {
  dawn     | "6:10" | "Dawn Shuttle"       | 5 | 3 | [2]    | 0 | 3 | 4  | 62 | 1
  early    | "6:55" | "Early Bird"         | 7 | 3 | [1, 5] | 1 | 4 | 6  | 64 | 2
  stopping | "7:40" | "Stopping Service"   | 6 | 4 | [1, 4] | 1 | 5 | 8  | 66 | 3
  rush     | "8:15" | "Rush Hour"          | 7 | 4 | [1, 5] | 1 | 6 | 10 | 69 | 4
  express  | "8:59" | "Extinction Express" | 8 | 4 | [2, 5] | 2 | 6 | 12 | 74 | 5
}

pub Service is Json

pub fn Service.stretches(self) -> Int { @stops - 1 }

pub type Day = Int where it >= 1

// A service's commuters are drawn afresh each day, and are the same for everybody on a given day.
pub data Train { service: Service, day: Day }
pub Train is Json

pub fn Train.days_later(self, days: Int) -> Train? {
  Train { ..self, day: try Day.of(try @day.checked_add(days)) }
}

// After the last train of the morning comes the first of the next day.
pub fn Train.following(self) -> Train? {
  service =
    Service.all.get(Int(@service) + 1) else return Train { ..self, service: :dawn }.days_later(1)
  Train { ..self, service }
}

test "trains follow one another through the morning, and on to the next day" {
  expect Train { service: :dawn, day: 3 }.following() == Train { service: :early, day: 3 }
  expect Train { service: :express, day: 3 }.following() == Train { service: :dawn, day: 4 }
  expect Train { service: :express, day: Int.max_value() }.following() is none
}
