import ./loops { Place }
import ./samples { attic }

fn tiles_in(yard: Courtyard) -> List<Tile> {
  var tiles = List<Tile>()
  for wall in yard.walls { tiles.extend(wall.slots.filter_map(held => held)) }
  for the_loop in yard.loops {
    for load in the_loop.pegs {
      if load is :note(note) { tiles.push(note.tile) }
    }
  }

  tiles + yard.beaks.filter_map(held => held?.tile)
}

test "a new courtyard has 3,840 different tiles, and its washing is in the sun" {
  yard = Courtyard(rigging.usual, 2)
  expect tiles_in(yard).size == 3840 and Set.of(tiles_in(yard)).size == 3840
  for item in rigging.usual.washing {
    expect yard.loop(item.on).pegs[item.peg()] == :laundry(item.garment)
    expect yard.loop(item.on).place(item.peg()).spot == item.sunny_spot
  }
}

test "hauling Ada's note to Bruno takes his note for her to Cleo" {
  var yard = Courtyard(rigging.usual, 2)
  hers = yard.loop(attic).peg_at(Place { strand: :upper, spot: 0 })
  his = yard.loop(attic).peg_at(Place { strand: :upper, spot: 16 })
  yard.send(:ada, 40, :bruno, attic, hers)
  yard.send(:bruno, 41, :ada, attic, his)
  for _ in 0..16 { yard.haul(attic, :out) }

  expect yard.loop(attic).place(hers).spot == rigging.usual.spot_of(attic, :bruno)
  expect yard.loop(attic).place(his).spot == rigging.usual.spot_of(attic, :cleo)
  expect yard.receive(:cleo, :peg(attic, his)).to == :ada
  expect yard.wall(:cleo).slots[0] == Tile { home: :bruno, first_slot: 41 }
  expect yard.wall(:bruno).slots[41] is none
  expect Set.of(tiles_in(yard)) == Set.of(tiles_in(Courtyard(rigging.usual, 2)))
}

test "a pigeon can carry a note to a balcony that the loop doesn't serve" {
  var yard = Courtyard(rigging.usual, 2)
  yard.send(:ada, 40, :bruno, attic, 0)
  yard.snatch(0, attic, 0)
  expect yard.note_on(:peg(attic, 0)) is none and tiles_in(yard).size == 3840
  expect yard.receive(:milo, :beak(0)).from == :ada
  expect yard.wall(:milo).slots[0] == Tile { home: :ada, first_slot: 40 }
}
