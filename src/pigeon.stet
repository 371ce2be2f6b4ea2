// Where the pigeons go. They like pink, and the grandmother puts out crumbs.
import random { Rng }
import ./cast { Resident }
import ./courtyard { Bird, Courtyard }
import ./rigging { LoopId }

pub type Perch = roof(Bird) | peg(on: LoopId, peg: Int) | balcony(Resident)

// Every flight takes this long. One that starts and ends at the same perch is a rest.
pub const flight_ticks = 16

pub data Flight { from: Perch, to: Perch, elapsed: Int }

pub fn Flight.roosting(bird: Bird) -> Flight {
  Flight { from: :roof(bird), to: :roof(bird), elapsed: 0 }
}

// Chooses where a pigeon that has just landed goes next.
pub fn next_perch(yard: Courtyard, bird: Bird, edit rng: Rng) -> Perch {
  // A stolen note is taken to a balcony, and never back to its sender's.
  claim if yard.beaks[bird] is some(note) { result is :balcony(who) and who != note.from }

  if yard.note_on(:beak(bird)) is some(note) {
    if note.tile.is_pink() and note.from != :nonna and rng.chance(0.8) { return :balcony(:nonna) }
    others = Resident.all.filter(resident => resident != note.from)
    return :balcony(others[rng.below(others.size)])
  }

  for loop_id, the_loop in yard.loops {
    for peg, load in the_loop.pegs {
      :note(note) = load else continue
      if rng.chance(if note.tile.is_pink() { 0.12 } else { 0.004 }) { return :peg(loop_id, peg) }
    }
  }

  :roof(bird)
}

test "with nothing on the loops, a pigeon stays on its roof" (seed: Int) {
  bird = each(0..6)
  var rng = random.new(seed)
  expect next_perch(Courtyard(rigging.usual, 6), bird, edit rng) == :roof(bird)
}

test "a pigeon goes for a note's peg, and takes the note to anyone but its sender" {
  var yard = Courtyard(rigging.usual, 2), rng = random.new(1)
  sender = each(Resident.all)
  is_pink = each(false, true)
  slot = yard.wall(sender).slots.find_where(held => held?.is_pink() == is_pink)
    else panic("every wall has both kinds")

  yard.send(sender, slot, sender.opposite(), 0, 3)
  raids = Set.of(List.filled_by(2000, _ => next_perch(yard, 0, edit rng)))
  expect raids == Set.of([:roof(0), :peg(0, 3)])

  yard.snatch(0, 0, 3)
  drops = Set.of(List.filled_by(2000, _ => next_perch(yard, 0, edit rng)))
  expect drops.size == 11 and drops.all(perch => perch is :balcony(who) and who != sender)
}
