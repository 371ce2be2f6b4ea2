import ./heart { Clues }
import ./samples { attic }

fn heart_courted(owner: Resident, by: Resident, tiles: Int) -> Heart {
  var heart = Heart(Role.usual(owner))
  for _ in 0..tiles {
    _ = heart.receive(Clues { tile: Tile { home: by, first_slot: 30 }, hauler: by })
  }

  heart
}

fn addressees(heart: Heart) -> Set<Resident> {
  var rng = random.new(1)
  wall = Wall(heart.role.who)
  Set.of(
    List.filled_by(5000, _ => addressee(rigging.usual, heart, wall, edit rng)).filter_map(to => to)
  )
}

// Pries the whole wall, a note at a time, and returns the tiles in the order they went.
fn tiles_in_order(heart: Heart, take wall: Wall, to: Resident) -> List<Tile> {
  var rng = random.new(1), tiles = List<Tile>()
  while choose_slot(heart, wall, to, edit rng) is some(slot) { tiles.push(wall.pry(slot)) }
  tiles
}

test "only those with a sweetheart write first, and anyone replies" {
  expect addressees(Heart(Role.usual(:ada))) == Set.of([Resident.bruno])
  expect addressees(Heart(Role.usual(:cleo))).is_empty()
    and addressees(Heart(Role.usual(:nonna))).is_empty()
  expect addressees(heart_courted(:nonna, :fede, 1)) == Set.of([Resident.fede])
}

test "a note is aimed at its addressee whenever a loop joins the two" {
  from = each(Resident.all)
  to = each(Resident.all)
  found = route(rigging.usual, from, to) else panic("everyone is on a usual loop")
  expect rigging.usual.spot_of(found.on, from) == found.from_spot
    and found.to_spot != found.from_spot
  if from != to
      and rigging.usual.loops_of(from).any(loop_id => rigging.usual.stops(loop_id).has(to)) {
    expect rigging.usual.spot_of(found.on, to) == found.to_spot
  }
}

test "if no loop joins two people, a note is aimed at the balcony nearest its addressee" {
  from = each(Resident.all)
  to = each(Resident.all)
  found = route(rigging.usual, from, to) else panic("everyone is on a usual loop")
  target = rigging.usual.stops(found.on)[found.to_spot / 16]
  for other in rigging.usual.neighbors_of(from) {
    expect ((target.storey - to.storey).abs(), target.house != to.house)
      <= ((other.storey - to.storey).abs(), other.house != to.house)
  }
}

expect route(rigging.usual, :ada, :milo)?.to_spot == rigging.usual.spot_of(attic, :dario)

test "pink is for someone you're very fond of" {
  cool = tiles_in_order(heart_courted(:cleo, :ada, 1), Wall(:cleo), :ada)
  warm = tiles_in_order(heart_courted(:cleo, :ada, 9), Wall(:cleo), :ada)
  expect cool.size == 320 and cool[..293].all(tile => not tile.is_pink())
  expect warm[..200].count(tile => tile.is_pink()) == 27
}

test "the faithful part with their partner's tile last, and the grandmother with her pink" {
  var hers = Wall(:ada), nonnas = Wall(:nonna)
  gift = Tile { home: :bruno, first_slot: 30 }
  _ = hers.cement(gift)
  _ = nonnas.cement(gift)
  expect tiles_in_order(Heart(Role.usual(:ada)), hers, :bruno).last() == gift

  sent = tiles_in_order(heart_courted(:nonna, :fede, 20), nonnas, :fede)
  expect sent[0] == gift and sent.last_items(27).all(tile => tile.is_pink())
}
