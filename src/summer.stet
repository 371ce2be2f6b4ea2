// The simulation: residents peg notes, take turns to haul, and take in whatever stops near them.
// This file has its state and its tick, and each of its parts has one kind of event.
import random { Rng }
import ./cast { Resident }
import ./courtyard { Bird, Carrier, Courtyard }
import ./handout
import ./heart { Clues, Heart }
import ./letters
import ./loops { Loop, Note, Place, Strand }
import ./pigeon { Flight }
import ./plans { Plan }
import ./rigging { LoopId }
import ./roles { Role, Temperament }
import ./turns { Queue, Turn }
import ./wall { Tile }

part summer/writing, summer/hauling, summer/pigeons, summer/receiving, summer/jams, summer/ending

// In one tick, a loop moves by at most one spot.
pub const ticks_per_day = 300

// `is_new_love` says that this was the tile that made the receiver fall for `supposed`.
pub data Delivery {
  note: Note,
  receiver: Resident,
  supposed: Resident,
  by_pigeon: Bool,
  is_new_love: Bool,
}

pub type Summer {
  pub readonly yard: Courtyard,
  pub readonly hearts: List<Heart>,
  pub readonly flights: List<Flight>,
  pub readonly tick: Int,
  queues: List<Queue>,
  rng: Rng,
}
  claim @hearts.size == Resident.all.size
  claim every owner: Resident { @hearts[Int(owner)].role.who == owner }
  claim every method { @yard.rig == old @yard.rig }
  claim every method {
    every owner: Resident { @heart(owner).role == (old self).heart(owner).role }
  }
  claim every method {
    every tile: Tile { @yard.copies(tile) == (old @yard).copies(tile) }
  }

pub fn Summer.new(seed: Int, plan: Plan) -> Summer {
  claim result.yard.rig == plan.rig and result.yard.pigeon_count() == plan.pigeons
  claim every owner: Resident { result.heart(owner).role == plan.role(owner) }

  Summer {
    yard: Courtyard(plan.rig, plan.pigeons),
    hearts: plan.roles.map(role => Heart(role)),
    flights: List.filled_by(plan.pigeons, bird => Flight.roosting(bird)),
    tick: 0,
    queues: plan.rig.loops.map(_ => Queue()),
    rng: random.new(seed),
  }
}

pub fn Summer.heart(self, owner: Resident) -> read Heart { @hearts[Int(owner)] }

// Who has their hands on the loop.
pub fn Summer.hauler(self, loop_id: LoopId) -> Resident? { @queues[loop_id].hauling?.who }

// Runs one tick, and returns what was delivered in it.
pub fn Summer.step(edit self) -> List<Delivery> {
  claim every loop_id in 0..@yard.loops.size {
    moves_as_one((old @yard).loop(loop_id), @yard.loop(loop_id))
  }

  claim @tick == old @tick + 1

  var deliveries = List<Delivery>()
  for bird in 0..@flights.size {
    invariant courtyard.are_still(old @yard, @yard)  // No pigeon moves a loop.

    if @fly(bird) is some(delivery) { deliveries.push(delivery) }
  }

  for loop_id in 0..@yard.loops.size {
    invariant every other in 0..@yard.loops.size {
      if other < loop_id {
        moves_as_one((old @yard).loop(other), @yard.loop(other))
      } else {
        loops.is_still((old @yard).loop(other), @yard.loop(other))
      }
    }

    deliveries.append(@work(loop_id))
  }

  spec hauled = @yard
  for writer in Resident.all {
    invariant courtyard.are_still(hauled, @yard)  // Pegging a note moves no loop.

    _ = @consider_writing(writer)
  }

  for at in 0..@yard.rig.washing.size { @consider_washing(@yard.rig.washing[at]) }

  @tick += 1
  if @tick % ticks_per_day == 0 {
    for edit heart in @hearts { heart.sleep() }
  }

  deliveries
}

// Either no peg has moved, or they have all moved by one place, the same way round the loop.
spec fn moves_as_one(was: Loop, now: Loop) -> Bool {
  loops.is_still(was, now) or loops.is_hauled(was, now, :out) or loops.is_hauled(was, now, :back)
}
