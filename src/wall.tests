test "the slots cover the wall once, all but the window, from the window outward" {
  expect cells.size == slot_count and Set.of(cells).size == slot_count
  expect cells.all(cell => 0 <= cell.column < 32 and 0 <= cell.row < 12)
  expect not cells.any(cell => 13 <= cell.column <= 18 and 3 <= cell.row <= 8)
  expect cells[..28].all(cell => 12 <= cell.column <= 19 and 2 <= cell.row <= 9)
  expect cells[slot_count - 4..].all(cell => cell.column is 0 | 31 and cell.row is 0 | 11)
}

// This doesn't depend on how rows are weighed against columns.
test "no slot comes before one that's between it and the window" {
  for slot, cell in cells {
    inward = [
      Cell { ..cell, column: cell.column + (cell.column.clamp(13, 18) - cell.column).sign() },
      Cell { ..cell, row: cell.row + (cell.row.clamp(3, 8) - cell.row).sign() },
    ]

    expect not cells[slot + 1..].any(later => inward.has(later))
  }
}

test "a bare wall fills in ovals round the window, each tile no nearer than the last" {
  var wall = Wall { slots: List.filled(slot_count, none) }
  var drawing = List.filled(rows, List.filled(columns, u8(' '))), reached = 0
  for count in 0..slot_count {
    slot = wall.cement(Tile { home: :ada, first_slot: count })
    expect window_distance(slot) >= reached
    reached = window_distance(slot)
    drawing[cells[slot].row][cells[slot].column] =
      '0' + u8([28, 92, 148, 216, 284].count(n => n <= count))
  }

  expect drawing.map(row => row.utf8_lossy()) == [
    "55554443332222222222223334445555",
    "55544433222111111111122233444555",
    "55544333221100000000112233344555",
    "5544433321110      0111233344455",
    "5544433321110      0111233344455",
    "5544433321110      0111233344455",
    "5544433321110      0111233344455",
    "5544433321110      0111233344455",
    "5544433321110      0111233344455",
    "55544333221100000000112233344555",
    "55544433222111111111122233444555",
    "55554443332222222222223334445555",
  ]
}

test "a new wall is its owner's, with a pink heart and a bare border around the window" {
  owner = each(Resident.all)
  wall = Wall(owner)
  expect wall.count(tile => tile.home == owner) == 320
  expect wall.count(tile => tile.is_pink()) == 27
  expect wall.gaps() == 28 and wall.slots[..28].all(held => held is none)
}

test "tiles fill the border first, and then the gaps that were pried, nearest first" {
  var wall = Wall(:ada), other = Wall(:bruno)
  expect wall.pry(200) == Tile { home: :ada, first_slot: 200 }
  _ = wall.pry(100)
  for slot in 0..28 { expect wall.cement(other.pry(50 + slot)) == slot }
  expect wall.cement(other.pry(300)) == 100
  expect wall.cement(other.pry(301)) == 200
  expect not wall.has_room()
}
