// Everywhere that a tile can be. Only this module moves tiles, and it has no say in why they move.
import ./cast { Resident }
import ./loops { Loop, Note, Way }
import ./rigging { LoopId, Rigging }
import ./wall { Slot, Tile, Wall }

// A pigeon is known by its index in `beaks`.
pub type Bird = Size
pub type FlockSize = Int where 0 <= it <= 6

pub type Courtyard {
  pub readonly rig: Rigging,
  pub readonly walls: List<Wall>,
  pub readonly loops: List<Loop>,
  pub readonly beaks: List<Note?>,
}
  claim @walls.size == Resident.all.size and @loops.size == @rig.loops.size
  claim every method { @rig == old @rig and @beaks.size == (old @beaks).size }
  // No tile is ever made, destroyed or copied.
  claim every method {
    every tile: Tile { @copies(tile) == (old self).copies(tile) }
  }
  // A garment stays on its peg, and no new one appears.
  claim every method {
    every loop_id in 0..@loops.size { has_same_washing((old self).loop(loop_id), @loop(loop_id)) }
  }

spec fn has_same_washing(was: Loop, now: Loop) -> Bool {
  now.pegs.size == was.pegs.size and every peg in 0..was.pegs.size {
    if was.pegs[peg] is :laundry(_) or now.pegs[peg] is :laundry(_) {
      now.pegs[peg] == was.pegs[peg]
    }
  }
}

// No peg of any loop has moved.
pub spec fn are_still(was: Courtyard, now: Courtyard) -> Bool {
  now.loops.size == was.loops.size
    and every loop_id in 0..was.loops.size { loops.is_still(was.loop(loop_id), now.loop(loop_id)) }
}

pub spec fn Courtyard.copies(self, tile: Tile) -> Int {
  @walls.sum(wall => wall.copies(tile))
    + @loops.sum(the_loop => the_loop.copies(tile))
    + @beaks.count(held => held is some(note) and note.tile == tile)
}

// Every peg but one holds what it did, so nothing slides along a loop by itself.
spec fn keeps_loads(was: Courtyard, now: Courtyard, changed: Carrier) -> Bool {
  every loop_id in 0..was.loops.size {
    every peg in 0..was.loop(loop_id).pegs.size {
      changed is :peg(on, at) and on == loop_id and at == peg
        or now.loop(loop_id).pegs.get(peg) == was.loop(loop_id).pegs[peg]
    }
  }
}

// Every wall but one is as it was, so no tile changes hands except as a note.
spec fn keeps_walls(was: Courtyard, now: Courtyard, changed: Resident) -> Bool {
  every owner: Resident { owner == changed or now.wall(owner) == was.wall(owner) }
}

pub fn Courtyard.new(rig: Rigging, pigeons: FlockSize) -> Courtyard {
  Courtyard {
    rig,
    walls: Resident.all.map(owner => Wall(owner)),
    loops: rig.loop_ids().map(loop_id => string_up(rig, loop_id)),
    beaks: List.filled(pigeons, none),
  }
}

fn string_up(rig: Rigging, loop_id: LoopId) -> Loop {
  var the_loop = Loop(rig.length(loop_id))
  for item in rig.washing {
    if item.on == loop_id { the_loop.hang(item.peg(), :laundry(item.garment)) }
  }

  the_loop
}

pub fn Courtyard.wall(self, owner: Resident) -> read Wall { @walls[Int(owner)] }

pub fn Courtyard.loop(self, loop_id: LoopId) -> read Loop { @loops[loop_id] }

// Each pigeon has its place in `beaks` all summer, whether or not it's carrying anything.
pub fn Courtyard.has_pigeons(self) -> Bool { not @beaks.is_empty() }

// Claims count the pigeons by this, so that a slip in `has_pigeons` can't change them too.
pub spec fn Courtyard.pigeon_count(self) -> Int { @beaks.size }

// Pries a tile from the sender's wall, and hangs it on a bare peg.
pub fn Courtyard.send(
  edit self,
  from: Resident,
  slot: Slot,
  to: Resident,
  loop_id: LoopId,
  peg: Int,
) {
  claim @loop(loop_id).pegs[peg] is :note(note)
    and note.from == from
    and note.to == to
    and (old self).wall(from).slots[slot] == note.tile
  claim @wall(from).slots == (old self).wall(from).slots.with_item_at(slot, none)
  claim keeps_walls(old self, self, from)
  claim are_still(old self, self) and keeps_loads(old self, self, :peg(loop_id, peg))

  tile = @walls[Int(from)].pry(slot)
  @loops[loop_id].hang(peg, :note(Note { tile, from, to }))
}

pub fn Courtyard.haul(edit self, loop_id: LoopId, way: Way) {
  claim loops.is_hauled((old self).loop(loop_id), @loop(loop_id), way)
  claim @loop(loop_id).pegs == (old self).loop(loop_id).pegs and @walls == old @walls
  claim every other in 0..@loops.size {
    if other != loop_id { @loop(other) == (old self).loop(other) }
  }

  @loops[loop_id].haul(way)
}

// Moves a note from its peg to a pigeon's empty beak.
pub fn Courtyard.snatch(edit self, bird: Bird, loop_id: LoopId, peg: Int) {
  require @beaks[bird] is none
  claim @note_on(:beak(bird)) == (old self).note_on(:peg(loop_id, peg)) and @walls == old @walls
  claim are_still(old self, self) and keeps_loads(old self, self, :peg(loop_id, peg))

  @beaks[bird] = @loops[loop_id].unpeg(peg)
}

// Where a note can be while it's on its way.
pub type Carrier = peg(on: LoopId, peg: Int) | beak(Bird)

pub fn Courtyard.note_on(self, carrier: Carrier) -> Note? {
  match carrier {
    :peg(loop_id, peg) => if @loop(loop_id).pegs[peg] is :note(note) { note } else { none }
    :beak(bird) => @beaks[bird]
  }
}

// Returns a peg or a beak that has a note, or none if every tile is in a wall.
pub fn Courtyard.any_carrier(self) -> Carrier? {
  claim if result is none {
    every tile: Tile { @copies(tile) == @walls.sum(wall => wall.copies(tile)) }
  }

  if @beaks.find_where(held => held is not none) is some(at) { return :beak(at) }
  at = try @loops.find_where(the_loop => the_loop.pegs.any(load => load is :note(_)))
  :peg(at, @loops[at].pegs.find_where(load => load is :note(_)) else never)
}

pub fn Courtyard.can_receive(self, receiver: Resident, note: Note) -> Bool {
  receiver != note.from and @wall(receiver).has_room()
}

// Takes a note, and cements its tile in the receiver's wall.
pub fn Courtyard.receive(edit self, receiver: Resident, carrier: Carrier) -> Note {
  proved require @wall(receiver).has_room()
  proved require @note_on(carrier)?.from != receiver  // Nobody is ever given their own note.
  claim (old self).note_on(carrier) == result and @note_on(carrier) is none
  claim is_cemented((old self).wall(receiver), @wall(receiver), result.tile)
  claim keeps_walls(old self, self, receiver)
  claim are_still(old self, self) and keeps_loads(old self, self, carrier)

  note = match carrier {
    :peg(loop_id, peg) => @loops[loop_id].unpeg(peg)
    :beak(bird) => @beaks[bird].take() else panic("the pigeon has a note")
  }

  _ = @walls[Int(receiver)].cement(note.tile)
  note
}

// The wall is as it was, except that its first gap, the one nearest the window, now has the tile.
pub spec fn is_cemented(was: Wall, now: Wall, tile: Tile) -> Bool {
  was.slots.find_where(held => held is none) is some(gap)
    and now.slots == was.slots.with_item_at(gap, tile)
}
