import ./wall

fn first_tile_of(home: Resident, is_pink: Bool = false) -> Tile {
  for first_slot in 28..wall.slot_count {
    if (Tile { home, first_slot }).is_pink() == is_pink { return Tile { home, first_slot } }
  }

  panic("every wall has both kinds")
}

fn guess(who: Resident, clues: Clues) -> Resident { Heart(Role.usual(who)).supposed_sender(clues) }

test "each temperament jumps to its own conclusion" {
  clues = Clues { tile: first_tile_of(:cleo), hauler: :nonna, washing_of: :uncle }
  expect guess(:ada, clues) == :bruno
  expect guess(:gilda, clues) == :uncle
  expect guess(:gilda, Clues { ..clues, washing_of: none }) == :nonna
  expect guess(:ines, clues) == :cleo
  expect guess(:dario, clues) == :nonna
  expect guess(:nonna, clues) == :uncle  // She knows that she didn't send it herself.
}

test "a pink tile doesn't say whose it is" {
  pink = first_tile_of(:cleo, is_pink: true)
  expect guess(:ines, Clues { tile: pink, hauler: :gilda }) == :gilda
  expect guess(:fede, Clues { tile: pink }) == :elio
}

test "eight tiles win a heart, and a rival has to do half as well again" {
  var heart = Heart(Role.usual(:gilda))
  tile = first_tile_of(:cleo)
  for _ in 0..8 {
    expect heart.sweetheart is none
    _ = heart.receive(Clues { tile, hauler: :uncle })
  }

  for _ in 0..13 {
    expect heart.sweetheart == :uncle
    _ = heart.receive(Clues { tile, hauler: :ines })
  }

  expect heart.sweetheart == :ines
}

test "replies are owed in order, and fondness fades overnight" {
  var heart = Heart(Role.usual(:dario))
  _ = heart.receive(Clues { tile: first_tile_of(:ada), hauler: :cleo })
  _ = heart.receive(Clues { tile: first_tile_of(:ada, is_pink: true), hauler: :fede })
  expect heart.owed == [:cleo, :fede]
  heart.replied()
  heart.sleep()
  expect heart.owed == [:fede]
  expect heart.fondness_for(:cleo) == 65 and heart.fondness_for(:fede) == 163
}

test "a sweetheart from the start is loved as Ada loves Bruno, and only the faithful keep theirs" {
  temperament = each(roles.Temperament.all[..4])
  var heart = Heart(Role.recast(:cleo, temperament, :nonna))
  expect heart.sweetheart == :nonna and heart.fondness.sum() == 800
  expect heart.fondness_for(:nonna) == Heart(Role.usual(:ada)).fondness_for(:bruno)
  for _ in 0..13 {
    _ = heart.receive(Clues { tile: first_tile_of(:ines), hauler: :ines })
  }

  expect heart.sweetheart == if temperament is :faithful { Resident.nonna } else { :ines }
}
