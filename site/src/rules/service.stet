// The morning's five trains, from the quietest to the most crowded.
import json { Json }

// `crowding` is the percentage of the floor, over the whole trip, that the generator tries to fill.
pub table Service | departs: Str | title: Str | width: Int | height: Int | doors: [Int] | ferns: Int
    | stops: Int | commuters: Int | crowding: Int {
  dawn     | "6:10" | "Dawn Shuttle"       | 5 | 3 | [2]    | 0 | 3 | 4  | 62
  early    | "6:55" | "Early Bird"         | 7 | 3 | [1, 5] | 1 | 4 | 6  | 64
  stopping | "7:40" | "Stopping Service"   | 6 | 4 | [1, 4] | 1 | 5 | 8  | 66
  rush     | "8:15" | "Rush Hour"          | 7 | 4 | [1, 5] | 1 | 6 | 10 | 69
  express  | "8:59" | "Extinction Express" | 8 | 4 | [2, 5] | 2 | 6 | 12 | 74
}

pub Service is Json

pub fn Service.stretches(self) -> Int { @stops - 1 }

pub fn Service.next(self) -> Service? { Service.all.get(Int(self) + 1) }

pub type Day = Int where it >= 1

// A service has different commuters each day, and the same ones for everybody on a given day.
pub data Train { service: Service, day: Day }
pub Train is Json
