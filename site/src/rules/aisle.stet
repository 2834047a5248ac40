// The aisle is the free floor that's connected to a door, given the cells that are taken.
import ./car { Car }
import ./grid { Cell }

// A walk starts just inside a door, goes a cell at a time, and keeps to free floor.
pub spec fn is_walk(car: Car, taken: [Cell], walk: [Cell]) -> Bool {
  walk.size > 0
    and car.doormats().has(walk[0])
    and (every cell in walk { car.has_floor(cell) and not taken.has(cell) })
    and (every i in 1..walk.size { walk[i - 1].touches(walk[i]) })
}

pub spec fn ends_beside(walk: [Cell], body: [Cell]) -> Bool {
  walk.size > 0 and body.any(cell => walk[walk.size - 1].touches(cell))
}

// `walks` has each cell of the aisle, and a walk that ends there.
pub type Aisle {
  pub readonly car: Car,
  pub readonly taken: List<Cell>,
  walks: Map<Cell, List<Cell>>,
}
  claim every end, walk in @walks { is_walk(@car, @taken, walk) and walk[walk.size - 1] == end }
  // No free cell is left out if it's at a door, or next to the aisle.
  claim every mat in @car.doormats() {
    if is_free(@car, @taken, mat) { @walks.has(mat) }
  }
  claim every end, _ in @walks { has_spread(@car, @taken, @walks, end) }

fn is_free(car: Car, taken: [Cell], cell: Cell) -> Bool {
  car.has_floor(cell) and not taken.has(cell)
}

spec fn has_spread(car: Car, taken: [Cell], walks: Map<Cell, List<Cell>>, from: Cell) -> Bool {
  every next: Cell {
    if from.touches(next) and is_free(car, taken, next) { walks.has(next) }
  }
}

// Spreads out from the doors, nearest cells first.
pub fn Aisle.new(car: Car, taken: [Cell]) -> Aisle {
  claim result.car == car and result.taken == taken

  var walks = Map<Cell, List<Cell>>(), found = List<Cell>()
  for mat in car.doormats() {
    if is_free(car, taken, mat) {
      walks[mat] = [mat]
      found.push(mat)
    }
  }

  var done = 0
  while done < found.size {
    // Every cell of the aisle gets its turn, and those that have had it have spread all they can.
    invariant every end, _ in walks { found.has(end) }
    invariant every i in 0..done { has_spread(car, taken, walks, found[i]) }

    from = found[done]
    neighbors = from.neighbors()
    for at, next in neighbors {
      // That stays so while this cell spreads.
      invariant every end, _ in walks { found.has(end) }
      invariant every i in 0..done { has_spread(car, taken, walks, found[i]) }
      invariant every seen in neighbors[..at] {
        if is_free(car, taken, seen) { walks.has(seen) }
      }

      if not walks.has(next) and is_free(car, taken, next) {
        walks[next] = walks[from] + [next]
        found.push(next)
      }
    }

    done += 1
  }

  Aisle { car, taken, walks }
}

pub fn Aisle.has(self, cell: Cell) -> Bool { @walks.has(cell) }

// A walk from a door to a cell that touches `body`, or none if there's no such walk.
pub fn Aisle.walk_to(self, body: [Cell]) -> List<Cell>? {
  claim if result is some(walk) { is_walk(@car, @taken, walk) and ends_beside(walk, body) }
  claim if result is none {
    every walk: List<Cell> {
      not (is_walk(@car, @taken, walk) and ends_beside(walk, body))
    }
  }

  for end, walk in @walks {
    if body.any(cell => end.touches(cell)) { return walk }
  }

  none
}
