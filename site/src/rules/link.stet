// A seating as the code that goes in a link, such as "n52w13e------" and then eight hex digits.
//
// It begins with h if a hint counts, and otherwise n. Each passenger then has the column and row of
// its pivot and the way that it faces, or dashes if it's waiting. The digits are a checksum of all
// that and the train, so a code that's damaged, or is put on another puzzle's link, isn't read.
//
// Codes that have been shared must always be read the same way. A new format needs a new first
// letter, and has to go beside this one.
import crc
import ./grid { Cell, Facing }
import ./passenger { Seat }
import ./plan { Plan, is_same_puzzle }
import ./service { Train }

pub data Seating { plan: Plan, is_hinted: Bool }

const checksum_size = 8

pub fn write(train: Train, seating: Seating) -> Text {
  var code: Text = if seating.is_hinted { "h" } else { "n" }
  for passenger in seating.plan.passengers { code.add(write_seat(passenger.seat)) }
  code + crc.crc32(0, "{train.service.name} {train.day} {code}").hex(checksum_size)
}

// `puzzle` is any plan of this train. The seats come whole or not at all.
pub fn read(train: Train, puzzle: Plan, code: Str) -> Seating? {
  if code.size != 1 + 3 * puzzle.passengers.size + checksum_size { return none }
  seats = List.filled_by(puzzle.passengers.size, who => read_seat(code.bytes[1 + 3 * who..]))
  seating = Seating { plan: puzzle.with_seats(seats), is_hinted: code[0] == 'h' }

  // A wrong checksum, a stray character or a seat that was refused would be written differently.
  if write(train, seating) == code { seating } else { none }
}

fn write_seat(seat: Seat?) -> Text {
  some(Seat { pivot, facing }) = seat else return "---"
  "{pivot.x + 1}{pivot.y + 1}{letter(facing)}"
}

// Reads the seat that these bytes begin with.
fn read_seat(bytes: [u8]) -> Seat? {
  facing = try Facing.all.first_where(it => letter(it)[0] == bytes[2])
  Seat { pivot: Cell { x: Int(bytes[0]) - '1', y: Int(bytes[1]) - '1' }, facing }
}

table letter(facing: Facing) -> Str {
  :east  => "e"
  :south => "s"
  :west  => "w"
  :north => "n"
}
