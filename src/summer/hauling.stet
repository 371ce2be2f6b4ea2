// Residents haul the loops, for a note or for their washing, and take in what stops near them.
part of summer

// How many spots from their balcony a resident will stretch for a tile.
table reach(temperament: Temperament) -> Int {
  :faithful              => 0
  :dreamer or :sleuth    => 2
  :flirt or :grandmother => 3
}

// Now and then, someone notices that their washing has been dragged out of the sun.
fn Summer.consider_washing(edit self, item: rigging.Washing) {
  if not @rng.chance(if item.garment is :sheet | :underpants { 0.01 } else { 0.002 }) { return }
  if @yard.line(item.on).way_to(item.peg(), item.sunny_spot) is none { return }
  turn = Turn { who: item.garment.owner, peg: item.peg(), spot: item.sunny_spot }
  if not @queues[item.on].waiting.has(turn) { @queues[item.on].book(turn) }
}

fn Summer.work(edit self, rope: Loop) -> List<Delivery> {
  claim moves_as_one((old @yard).line(rope), @yard.line(rope))
  claim every other in 0..@yard.lines.size {
    if other != rope { line.is_still((old @yard).line(other), @yard.line(other)) }
  }

  turn = @queues[rope].advance(@tick) else return []
  if @yard.line(rope).way_to(turn.peg, turn.spot) is some(way) {
    @yard.haul(rope, way)
    return []
  }

  @queues[rope].finish_turn()
  var deliveries = @stop(rope, turn.who)
  if @make_room(rope, turn) is some(delivery) { deliveries.push(delivery) }
  deliveries
}

// When a loop stops, everyone on it takes in the notes within their reach, other than their own.
fn Summer.stop(edit self, rope: Loop, hauler: Resident) -> List<Delivery> {
  claim courtyard.are_still(old @yard, @yard)

  var deliveries = List<Delivery>()
  for peg in 0..@yard.line(rope).pegs.size {
    :note(note) = @yard.line(rope).pegs[peg] else continue
    receiver = @within_reach(rope, @yard.line(rope).place(peg).spot) else continue
    wall = @yard.wall(receiver)
    if @yard.can_receive(receiver, note)
        and letters.would_take(@heart(receiver).role, wall, note.tile) {
      deliveries.push(@deliver(receiver, :peg(rope, peg), hauler))
    }
  }

  deliveries
}

fn Summer.within_reach(self, rope: Loop, spot: Int) -> Resident? {
  for stop, resident in @yard.rig.stops(rope) {
    if (spot - stop * rigging.span).abs() <= reach(@heart(resident).role.temperament) {
      return resident
    }
  }

  none
}
