test "the slots cover the wall once, all but the window, from the window outward" {
  expect cells.size == slot_count and Set.of(cells).size == slot_count
  expect cells.all(cell => 0 <= cell.column < 32 and 0 <= cell.row < 12)
  expect not cells.any(cell => 13 <= cell.column <= 18 and 3 <= cell.row <= 8)
  expect cells[..28].all(cell => 12 <= cell.column <= 19 and 2 <= cell.row <= 9)
  expect cells[slot_count - 4..].all(cell => cell.column is 0 | 31 and cell.row is 0 | 11)
}

test "a new wall is its owner's, with a pink heart and a bare border around the window" {
  owner = each(Resident.all)
  wall = Wall(owner)
  expect wall.count(tile => tile.home == owner) == 320
  expect wall.count(tile => tile.is_pink()) == 27
  expect wall.gaps() == 28 and wall.slots[..28].all(held => held is none)
}

test "tiles fill the border first, and then the gaps that were pried, nearest first" {
  var wall = Wall(:ada), other = Wall(:bruno)
  expect wall.pry(200) == Tile { home: :ada, first_slot: 200 }
  _ = wall.pry(100)
  for slot in 0..28 { expect wall.cement(other.pry(50 + slot)) == slot }
  expect wall.cement(other.pry(300)) == 100
  expect wall.cement(other.pry(301)) == 200
  expect not wall.has_room()
}
