// Everywhere that a tile can be. Only this module moves tiles, and it has no say in why they move.
import ./cast { Resident }
import ./line { Line, Note, Way }
import ./rigging { Loop, Rigging }
import ./wall { Slot, Tile, Wall }

// A pigeon is known by its index in `beaks`.
pub type Bird = Size
pub type FlockSize = Int where 0 <= it <= 6

pub type Courtyard {
  pub readonly rig: Rigging,
  pub readonly walls: List<Wall>,
  pub readonly lines: List<Line>,
  pub readonly beaks: List<Note?>,
}
  claim @walls.size == Resident.all.size and @lines.size == @rig.routes.size
  claim every method { @rig == old @rig and @beaks.size == (old @beaks).size }
  // No tile is ever made, destroyed or copied.
  claim every method {
    every tile: Tile { @copies(tile) == (old self).copies(tile) }
  }
  // A garment stays on its peg, and no new one appears.
  claim every method {
    every rope in 0..@lines.size { has_same_washing((old self).line(rope), @line(rope)) }
  }

spec fn has_same_washing(was: Line, now: Line) -> Bool {
  now.pegs.size == was.pegs.size and every peg in 0..was.pegs.size {
    if was.pegs[peg] is :laundry(_) or now.pegs[peg] is :laundry(_) {
      now.pegs[peg] == was.pegs[peg]
    }
  }
}

// No peg of any loop has moved.
pub spec fn are_still(was: Courtyard, now: Courtyard) -> Bool {
  now.lines.size == was.lines.size
    and every rope in 0..was.lines.size { line.is_still(was.line(rope), now.line(rope)) }
}

pub spec fn Courtyard.copies(self, tile: Tile) -> Int {
  @walls.sum(wall => wall.copies(tile))
    + @lines.sum(line => line.copies(tile))
    + @beaks.count(held => held is some(note) and note.tile == tile)
}

// Every peg but one holds what it did, so nothing slides along a rope by itself.
spec fn keeps_loads(was: Courtyard, now: Courtyard, changed: Carrier) -> Bool {
  every rope in 0..was.lines.size {
    every peg in 0..was.line(rope).pegs.size {
      changed is :peg(on, at) and on == rope and at == peg
        or now.line(rope).pegs.get(peg) == was.line(rope).pegs[peg]
    }
  }
}

// Every wall but one is as it was, so no tile changes hands except as a note.
spec fn keeps_walls(was: Courtyard, now: Courtyard, changed: Resident) -> Bool {
  every owner: Resident { owner == changed or now.wall(owner) == was.wall(owner) }
}

pub fn Courtyard.new(rig: Rigging, pigeons: FlockSize) -> Courtyard {
  Courtyard {
    rig,
    walls: Resident.all.map(owner => Wall(owner)),
    lines: rig.loops().map(rope => string_up(rig, rope)),
    beaks: List.filled(pigeons, none),
  }
}

fn string_up(rig: Rigging, rope: Loop) -> Line {
  var line = Line(rig.length(rope))
  for item in rig.washing {
    if item.on == rope { line.hang(item.peg(), :laundry(item.garment)) }
  }

  line
}

pub fn Courtyard.wall(self, owner: Resident) -> read Wall { @walls[Int(owner)] }

pub fn Courtyard.line(self, rope: Loop) -> read Line { @lines[rope] }

// Each pigeon has its place in `beaks` all summer, whether or not it's carrying anything.
pub fn Courtyard.has_pigeons(self) -> Bool { not @beaks.is_empty() }

// Claims count the pigeons by this, so that a slip in `has_pigeons` can't change them too.
pub spec fn Courtyard.pigeon_count(self) -> Int { @beaks.size }

// Pries a tile from the sender's wall, and hangs it on a bare peg.
pub fn Courtyard.send(edit self, from: Resident, slot: Slot, to: Resident, rope: Loop, peg: Int) {
  claim @line(rope).pegs[peg] is :note(note)
    and note.from == from
    and note.to == to
    and (old self).wall(from).slots[slot] == note.tile
  claim @wall(from).slots == (old self).wall(from).slots.with_item_at(slot, none)
  claim keeps_walls(old self, self, from)
  claim are_still(old self, self) and keeps_loads(old self, self, :peg(rope, peg))

  tile = @walls[Int(from)].pry(slot)
  @lines[rope].hang(peg, :note(Note { tile, from, to }))
}

pub fn Courtyard.haul(edit self, rope: Loop, way: Way) {
  claim line.is_hauled((old self).line(rope), @line(rope), way)
  claim @line(rope).pegs == (old self).line(rope).pegs and @walls == old @walls
  claim every other in 0..@lines.size {
    if other != rope { @line(other) == (old self).line(other) }
  }

  @lines[rope].haul(way)
}

// Moves a note from its peg to a pigeon's empty beak.
pub fn Courtyard.snatch(edit self, bird: Bird, rope: Loop, peg: Int) {
  require @beaks[bird] is none
  claim @note_on(:beak(bird)) == (old self).note_on(:peg(rope, peg)) and @walls == old @walls
  claim are_still(old self, self) and keeps_loads(old self, self, :peg(rope, peg))

  @beaks[bird] = @lines[rope].unpeg(peg)
}

// Where a note can be while it's on its way.
pub type Carrier = peg(on: Loop, peg: Int) | beak(Bird)

pub fn Courtyard.note_on(self, carrier: Carrier) -> Note? {
  match carrier {
    :peg(rope, peg) => if @line(rope).pegs[peg] is :note(note) { note } else { none }
    :beak(bird) => @beaks[bird]
  }
}

// Returns a peg or a beak that has a note, or none if every tile is in a wall.
pub fn Courtyard.any_carrier(self) -> Carrier? {
  claim if result is none {
    every tile: Tile { @copies(tile) == @walls.sum(wall => wall.copies(tile)) }
  }

  if @beaks.find_where(held => held is not none) is some(at) { return :beak(at) }
  at = try @lines.find_where(line => line.pegs.any(load => load is :note(_)))
  :peg(at, @lines[at].pegs.find_where(load => load is :note(_)) else never)
}

pub fn Courtyard.can_receive(self, receiver: Resident, note: Note) -> Bool {
  receiver != note.from and @wall(receiver).has_room()
}

// Takes a note, and cements its tile in the receiver's wall.
pub fn Courtyard.receive(edit self, receiver: Resident, carrier: Carrier) -> Note {
  proved require @wall(receiver).has_room()
  proved require @note_on(carrier)?.from != receiver  // Nobody is ever given their own note.
  claim (old self).note_on(carrier) == result and @note_on(carrier) is none
  claim is_cemented((old self).wall(receiver), @wall(receiver), result.tile)
  claim keeps_walls(old self, self, receiver)
  claim are_still(old self, self) and keeps_loads(old self, self, carrier)

  note = match carrier {
    :peg(rope, peg) => @lines[rope].unpeg(peg)
    :beak(bird) => @beaks[bird].take() else panic("the pigeon has a note")
  }

  _ = @walls[Int(receiver)].cement(note.tile)
  note
}

// The wall is as it was, except that its first gap, the one nearest the window, now has the tile.
pub spec fn is_cemented(was: Wall, now: Wall, tile: Tile) -> Bool {
  was.slots.find_where(held => held is none) is some(gap)
    and now.slots == was.slots.with_item_at(gap, tile)
}
