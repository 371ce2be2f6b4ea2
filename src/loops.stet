// A loop is one endless rope over pulleys, with an upper and a lower strand, and pegs fixed along
// it. `loop` is a reserved word, so a variable that holds one is `the_loop`. Elsewhere, "rope" only
// means the cord that's painted.
import ./cast { Resident }
import ./wall { Tile }

pub data Note { tile: Tile, from: Resident, to: Resident }

pub table Garment | owner: Resident {
  sheet           | :nonna
  underpants      | :uncle
  socks           | :milo
  shirt           | :dario
  dress           | :cleo
}

// What a peg holds.
pub type Load = bare | note(Note) | laundry(Garment)

pub spec fn Load.holds(self, tile: Tile) -> Bool { self is :note(note) and note.tile == tile }

pub type Strand = upper | lower

// Spots are counted from the loop's first pulley, on both strands.
pub data Place { strand: Strand, spot: Int }

// Hauling out sends the upper strand away from the first pulley.
pub table Way | step: Int {
  out         | 1
  back        | -1
}

// A peg is known by its index in `pegs`. `rotation` is how far round the loop peg 0 has gone.
pub type Loop { pub readonly pegs: List<Load>, pub readonly length: Size, rotation: Size }
  claim @pegs.size == 2 * @length and @rotation < @pegs.size

pub fn Loop.new(length: Size) -> Loop {
  require length >= 1

  Loop { pegs: List.filled(2 * length, Load.bare), length, rotation: 0 }
}

pub spec fn Loop.copies(self, tile: Tile) -> Int { @pegs.count(load => load.holds(tile)) }

// Brings a count of pegs that has gone past either end of the loop, by under one lap, back onto it.
fn Loop.wrapped(self, around: Int) -> Int {
  if around < 0 { return around + @pegs.size }
  if around >= @pegs.size { around - @pegs.size } else { around }
}

pub fn Loop.place(self, peg: Int) -> Place {
  require 0 <= peg < @pegs.size
  claim 0 <= result.spot < @length

  around = @wrapped(peg + @rotation)
  if around < @length { return Place { strand: :upper, spot: around } }
  Place { strand: :lower, spot: @pegs.size - 1 - around }
}

pub fn Loop.peg_at(self, place: Place) -> Int {
  require 0 <= place.spot < @length
  claim 0 <= result < @pegs.size and @place(result) == place

  // No two pegs are ever in one place.
  claim every peg in 0..@pegs.size {
    if @place(peg) == place { peg == result }
  }

  around = if place.strand is :upper { place.spot } else { @pegs.size - 1 - place.spot }
  @wrapped(around - @rotation)
}

// A peg moves one spot with its strand, or else goes round the end pulley onto the other strand.
pub spec fn moves_once(from: Place, to: Place, way: Way, length: Int) -> Bool {
  next = if (from.strand is :upper) == (way is :out) { from.spot + 1 } else { from.spot - 1 }
  if 0 <= next < length {
    to.strand == from.strand and to.spot == next
  } else {
    to.strand != from.strand and to.spot == from.spot
  }
}

pub spec fn is_hauled(was: Loop, now: Loop, way: Way) -> Bool {
  now.length == was.length and every peg in 0..was.pegs.size {
    moves_once(was.place(peg), now.place(peg), way, was.length)
  }
}

// No peg has moved, though notes may have been hung or taken in.
pub spec fn is_still(was: Loop, now: Loop) -> Bool {
  now.length == was.length and now.rotation == was.rotation
}

pub fn Loop.haul(edit self, way: Way) {
  claim @pegs == old @pegs and @length == old @length
  claim every peg in 0..@pegs.size { moves_once((old self).place(peg), @place(peg), way, @length) }

  @rotation = @wrapped(@rotation + way.step)
}

// Returns the way to haul that brings the peg nearer to the spot, or none if it's there.
pub fn Loop.way_to(self, peg: Int, spot: Int) -> Way? {
  place = @place(peg)
  if place.spot == spot { return none }
  if (place.spot < spot) == (place.strand is :upper) { :out } else { :back }
}

// Looks on both strands, the upper one first.
pub fn Loop.bare_peg_at(self, spot: Int) -> Int? {
  Strand.all.map(strand => @peg_at(Place { strand, spot })).first_where(peg => @pegs[peg] is :bare)
}

pub fn Loop.nearest_bare_peg(self, spot: Int) -> Int? {
  List
    .filled_by(@pegs.size, peg => peg)
    .filter(peg => @pegs[peg] is :bare)
    .min_by(peg => (@place(peg).spot - spot).abs())
}

pub fn Loop.hang(edit self, peg: Int, load: Load) {
  require 0 <= peg < @pegs.size, @pegs[peg] is :bare
  claim @pegs == (old @pegs).with_item_at(peg, load) and @rotation == old @rotation
  claim every tile: Tile {
    @copies(tile) == (old self).copies(tile) + Int(load.holds(tile))
  }

  @pegs[peg] = load
}

pub fn Loop.unpeg(edit self, peg: Int) -> Note {
  require 0 <= peg < @pegs.size, @pegs[peg] is :note(_)
  claim (old @pegs)[peg] == :note(result)
  claim @pegs == (old @pegs).with_item_at(peg, :bare) and @rotation == old @rotation
  claim every tile: Tile {
    @copies(tile) == (old self).copies(tile) - Int(tile == result.tile)
  }

  :note(note) = replace(edit @pegs[peg], :bare) else never
  note
}
