// A seating as the code that goes in a link, such as "n52w13e------" and then eight hex digits.
//
// It begins with h if a hint counts, and otherwise n. Each passenger then has the column and row of
// its pivot and the way that it faces, or dashes if it's waiting. The digits are a checksum of all
// that and the train, so a code that's damaged, or is put on another puzzle's link, isn't read.
//
// Codes that have been shared must always be read the same way. A new format needs a new first
// letter, and has to go beside this one.
import crc
import ./grid { Cell, Facing }
import ./passenger { Seat }
import ./plan { Plan, is_same_puzzle }
import ./service { Train }

pub data Seating { plan: Plan, is_hinted: Bool }

const checksum_size = 8

spec fn has_one_digit_squares(plan: Plan) -> Bool { plan.car.width <= 9 and plan.car.height <= 9 }

pub fn write(train: Train, seating: Seating) -> Text {
  proved require has_one_digit_squares(seating.plan)
  claim result.size == 1 + 3 * seating.plan.passengers.size + checksum_size
  claim (result[0] == 'h') == seating.is_hinted
  claim every who, passenger in seating.plan.passengers { seat_in(result, who) == passenger.seat }

  var code: Text = if seating.is_hinted { "h" } else { "n" }
  for who, passenger in seating.plan.passengers {
    invariant code.size == 1 + 3 * who and (code[0] == 'h') == seating.is_hinted
    invariant every done in 0..who { seat_in(code, done) == seating.plan.passengers[done].seat }

    code.add(write_seat(passenger.seat))
  }

  code + crc.crc32(0, "{train.service.name} {train.day} {code}").hex(checksum_size)
}

// `puzzle` is any plan of this train. The seats come whole or not at all.
pub fn read(train: Train, puzzle: Plan, code: Str) -> Seating? {
  proved require has_one_digit_squares(puzzle)

  // A code gives exactly the seating that it was written from, and nothing else is read at all.
  claim every shared: Seating {
    if is_same_puzzle(shared.plan, puzzle) and write(train, shared) returns written {
      if written == code { result == shared }
    }
  }

  claim if result is some(found) {
    is_same_puzzle(found.plan, puzzle) and write(train, found) == code
  }

  if code.size != 1 + 3 * puzzle.passengers.size + checksum_size { return none }
  seats = List.filled_by(puzzle.passengers.size, who => seat_in(code, who))
  seating = Seating { plan: puzzle.with_seats(seats), is_hinted: code[0] == 'h' }

  // A wrong checksum, a stray character or a seat that was refused would be written differently.
  if write(train, seating) == code { seating } else { none }
}

fn write_seat(seat: Seat?) -> Text {
  proved require if seat is some(it) { 0 <= it.pivot.x < 9 and 0 <= it.pivot.y < 9 }
  claim result.size == 3 and read_seat(result[0], result[1], result[2]) == seat

  some(Seat { pivot, facing }) = seat else return "---"
  "{pivot.x + 1}{pivot.y + 1}{letter(facing)}"
}

fn seat_in(code: Str, who: Size) -> Seat? {
  at = 1 + 3 * who
  read_seat(code[at], code[at + 1], code[at + 2])
}

fn read_seat(column: u8, row: u8, way: u8) -> Seat? {
  facing = try Facing.all.first_where(it => letter(it)[0] == way)
  Seat { pivot: Cell { x: Int(column) - '1', y: Int(row) - '1' }, facing }
}

table letter(facing: Facing) -> Str {
  :east  => "e"
  :south => "s"
  :west  => "w"
  :north => "n"
}
