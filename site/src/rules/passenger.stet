// A commuter: its shape, its ride, and where it has been put.
import json { Json }
import ./grid { Cell, Facing }
import ./species { Species }

// Stops are numbered from 0, and stretch n is the track from stop n to stop n + 1.
pub data Ride { boards: Int, leaves: Int } where 0 <= boards < leaves

pub fn Ride.covers(self, stretch: Int) -> Bool { @boards <= stretch < @leaves }

pub fn Ride.last_stretch(self) -> Int { @leaves - 1 }

// Getting off at the stop where the other gets on isn't riding together.
pub fn Ride.meets(self, other: Ride) -> Bool {
  claim result == any stretch in @boards..@leaves { other.covers(stretch) }

  first_together = max(@boards, other.boards)
  @covers(first_together) and other.covers(first_together)
}

pub data Seat { pivot: Cell, facing: Facing }
pub Seat is Json

pub fn Seat.turned(self) -> Seat { Seat { ..self, facing: @facing.turned() } }

pub fn Seat.shifted(self, across: Int, down: Int) -> Seat {
  Seat { ..self, pivot: @pivot.shifted(across, down) }
}

// The cells that this species would cover here.
pub fn Seat.cells(self, species: Species) -> List<Cell> {
  species.shape().map(cell => cell.facing(@facing).shifted(@pivot.x, @pivot.y))
}

// There's one seat for the whole ride, since nobody moves once settled.
pub data Passenger { species: Species, ride: Ride, seat: Seat? = none }

pub fn Passenger.at(self, seat: Seat?) -> Passenger { Passenger { ..self, seat } }

pub fn Passenger.cells(self) -> List<Cell> {
  seat = @seat else return []
  seat.cells(@species)
}

// A shape with some symmetry can cover the same cells from two seats.
pub fn Passenger.has_cells_of(self, other: Passenger) -> Bool {
  (ours, theirs) = (@cells(), other.cells())
  ours.all(cell => theirs.has(cell)) and theirs.all(cell => ours.has(cell))
}

// How much of the car it uses up: its cells, times the stretches that it rides.
pub fn Passenger.bulk(self) -> Int { @species.shape().size * (@ride.leaves - @ride.boards) }

pub fn Passenger.is_aboard(self, stretch: Int) -> Bool {
  @seat is not none and @ride.covers(stretch)
}

// Whether the two would be on the same cell at the same time.
pub fn Passenger.clashes_with(self, other: Passenger) -> Bool {
  if not @ride.meets(other.ride) { return false }
  theirs = other.cells()
  @cells().any(cell => theirs.has(cell))
}

test "a raptor's tail swings clockwise round its pivot" {
  var seat = Seat { pivot: Cell { x: 5, y: 2 }, facing: :east }
  for (tail, head) in [((5, 1), (6, 2)), ((6, 2), (5, 3)), ((5, 3), (4, 2)), ((4, 2), (5, 1))] {
    expect seat.cells(:velociraptor).map(cell => (cell.x, cell.y)) == [tail, (5, 2), head]
    seat = seat.turned()
  }

  expect seat.facing == :east
}

test "rides meet only if they have track in common" {
  ride = Ride { boards: 1, leaves: 3 }
  expect ride.meets(Ride { boards: 2, leaves: 5 }) and ride.meets(Ride { boards: 0, leaves: 4 })
  expect not ride.meets(Ride { boards: 3, leaves: 4 })
  expect not ride.meets(Ride { boards: 0, leaves: 1 })
}
