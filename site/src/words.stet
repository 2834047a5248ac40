// What the page calls things.
import ./rules/passenger { Ride }

// The stops are in alphabetical order, so that a letter is enough on a ticket.
const stations: List<Text> = [
  "Amber Gate", "Basalt Bay", "Cycad Cross", "Dig Site", "Eggshell Park", "Fossil Street",
]

pub fn station(stop: Int) -> Str { stations[stop] }

pub fn letter(stop: Int) -> Str { stations[stop].first_bytes(1) }

pub fn ticket(ride: Ride) -> Text { "{letter(ride.boards)}→{letter(ride.leaves)}" }
