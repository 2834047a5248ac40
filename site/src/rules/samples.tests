// Short ways to write seats and passengers in tests.
import ./grid { Cell, Facing }
import ./passenger { Passenger, Ride, Seat }
import ./species { Species }

pub fn seat_at(x: Int, y: Int, facing: Facing = :east) -> Seat {
  Seat { pivot: Cell { x, y }, facing }
}

pub fn commuter(species: Species, boards: Int, leaves: Int) -> Passenger {
  Passenger { species, ride: Ride { boards, leaves } }
}
