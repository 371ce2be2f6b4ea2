// Residents haul the loops, for a note or for their washing, and take in what stops near them.
part of summer

// How many spots from their balcony a resident will stretch for a tile.
table reach(temperament: Temperament) -> Int {
  :faithful              => 0
  :dreamer or :sleuth    => 2
  :flirt or :grandmother => 3
}

// Now and then, someone notices that their washing has been dragged out of the sun.
fn Summer.consider_washing(edit self, item: rigging.Washing) {
  if not @rng.chance(if item.garment is :sheet | :underpants { 0.01 } else { 0.002 }) { return }
  if @yard.loop(item.on).way_to(item.peg(), item.sunny_spot) is none { return }
  turn = Turn { who: item.garment.owner, peg: item.peg(), spot: item.sunny_spot }
  if not @queues[item.on].waiting.has(turn) { @queues[item.on].book(turn) }
}

fn Summer.work(edit self, loop_id: LoopId) -> List<Delivery> {
  claim moves_as_one((old @yard).loop(loop_id), @yard.loop(loop_id))
  claim every other in 0..@yard.loops.size {
    if other != loop_id { loops.is_still((old @yard).loop(other), @yard.loop(other)) }
  }

  turn = @queues[loop_id].advance(@tick) else return []
  if @yard.loop(loop_id).way_to(turn.peg, turn.spot) is some(way) {
    @yard.haul(loop_id, way)
    return []
  }

  @queues[loop_id].finish_turn()
  var deliveries = @take_in_notes(loop_id, turn.who)
  if @make_room(loop_id, turn) is some(delivery) { deliveries.push(delivery) }
  deliveries
}

// When a loop stops, everyone on it takes in the notes within their reach, other than their own.
fn Summer.take_in_notes(edit self, loop_id: LoopId, hauler: Resident) -> List<Delivery> {
  claim courtyard.are_still(old @yard, @yard)

  var deliveries = List<Delivery>()
  for peg in 0..@yard.loop(loop_id).pegs.size {
    :note(note) = @yard.loop(loop_id).pegs[peg] else continue
    receiver = @within_reach(loop_id, @yard.loop(loop_id).place(peg).spot) else continue
    wall = @yard.wall(receiver)
    if @yard.can_receive(receiver, note)
        and letters.would_take(@heart(receiver).role, wall, note.tile) {
      deliveries.push(@deliver(receiver, :peg(loop_id, peg), hauler))
    }
  }

  deliveries
}

fn Summer.within_reach(self, loop_id: LoopId, spot: Int) -> Resident? {
  for stop, resident in @yard.rig.stops(loop_id) {
    if (spot - stop * rigging.spots_per_span).abs() <= reach(@heart(resident).role.temperament) {
      return resident
    }
  }

  none
}
