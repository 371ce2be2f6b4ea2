// The last evening.
part of summer

// On the last evening the loops are cleared by hand, so that every tile is in a wall, and the
// washing is hauled back into the sun. Returns those last deliveries. A summer isn't told of the
// keeper until now, so they can't change how it goes.
pub fn Summer.end(edit self, keeper: Resident?) -> List<Delivery> {
  claim every tile: Tile {
    @yard.walls.sum(wall => wall.copies(tile)) == (old @yard).copies(tile)
  }

  claim every got in result {
    respects_keeper(@yard, got, keeper) and respects_chains(@yard, got)
  }

  var deliveries = List<Delivery>()
  while @yard.any_carrier() is some(carrier) {
    invariant every got in deliveries {
      respects_keeper(@yard, got, keeper) and respects_chains(@yard, got)
    }

    note = @yard.note_on(carrier) else panic("that carrier has a note")
    receiver = if keeper is some(who) and handout.can_keep(@yard, who, note) {
      who
    } else {
      handout.receiver(@yard, note, carrier)
    }

    deliveries.push(@deliver(receiver, carrier, none))
  }

  for loop_id in 0..@yard.loops.size { @haul_into_sun(loop_id) }

  @queues = @yard.loops.map(_ => Queue())
  @flights = List.filled_by(@flights.size, bird => Flight.roosting(bird))
  deliveries
}

// If the keeper ends with room to spare, they were given every last note that they may have.
spec fn respects_keeper(yard: Courtyard, got: Delivery, keeper: Resident?) -> Bool {
  if keeper is some(who) and yard.wall(who).has_room() and got.note.from != who {
    got.receiver == who
      or yard.pigeon_count() == 0 and not yard.rig.joined_to(got.note.from).has(who)
  }
}

// With no pigeons, a last note leaves its sender's chain of loops only if all the other walls on it
// end up full, whoever the keeper is.
spec fn respects_chains(yard: Courtyard, got: Delivery) -> Bool {
  joined = yard.rig.joined_to(got.note.from)
  if yard.pigeon_count() == 0 and not joined.has(got.receiver) {
    every who in joined { who == got.note.from or not yard.wall(who).has_room() }
  }
}

// The first garment is hauled the short way. If that leaves it on the lower strand, any others are
// out of place, so the loop goes on round to where it started, when they were all in the sun.
fn Summer.haul_into_sun(edit self, loop_id: LoopId) {
  washing = @yard.rig.washing_on(loop_id)
  first = washing.first() else return
  while @yard.loop(loop_id).way_to(first.peg(), first.sunny_spot) is some(way) {
    @yard.haul(loop_id, way)
  }

  while washing.any(item => @yard.loop(loop_id).place(item.peg()).spot != item.sunny_spot) {
    @yard.haul(loop_id, :out)
  }
}
