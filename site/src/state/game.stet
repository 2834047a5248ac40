// The puzzle that's on the screen, and the player's work on it.
import ../rules/service { Train }
import ../rules/timetable { Timetable }

pub var train = Train { service: :dawn, day: 1 }
var timetable = Timetable(@train)
pub var plan = @timetable.blank()
