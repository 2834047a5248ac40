import ./aisle as walking { Aisle }

const largest = Car { width: 8, height: 4, doors: [2, 5] }

test "the aisle has just the cells that the second rule's has" (taken: u32) {
  plain = Aisle(largest, largest.floor().filter(cell => overlap(of([cell]), taken)))
  expect aisle(of(largest.doormats()), ~taken)
    == of(largest.floor().filter(cell => plain.has(cell)))
}

test "a square grows to its neighbors, and not round the end of its row" {
  for cell in largest.floor() { expect grown(of([cell])) == of(cell.neighbors() + [cell]) }
}
