// Notes that nobody takes in can use up the pegs at a balcony, or on a whole loop. Pigeons steal
// what's in the way, sooner or later. With no pigeons, the residents clear the jam in two steps: a
// writer fetches a bare peg, and whoever uses a loop's last one makes room again.
part of summer

// For a writer who has found no bare peg at their balcony. They book a turn to haul over the
// nearest, unless they're going to haul anyway.
fn Summer.fetch_bare_peg(edit self, writer: Resident, loop_id: LoopId, spot: Int) {
  if @yard.has_pigeons() or @queues[loop_id].has_turn(writer) { return }
  peg = @yard.loop(loop_id).nearest_bare_peg(spot) else return
  @queues[loop_id].book(Turn { who: writer, peg, spot })
}

// For the end of each turn. If the loop has no bare peg, the note that was just hauled is taken in,
// even by the faithful. If nobody on the loop can take it, it's passed by hand. Whoever used the
// last peg has booked a turn, so a full loop always gets here.
fn Summer.make_room(edit self, loop_id: LoopId, turn: Turn) -> Delivery? {
  claim courtyard.are_still(old @yard, @yard)
  claim if @yard.pigeon_count() > 0 { identical(self, old self) and result is none }
  claim if @yard.pigeon_count() == 0
      and (old @yard).loop(loop_id).pegs.get(turn.peg) is some(:note(_)) {
    @yard.loop(loop_id).pegs.has(:bare)
  }

  if @yard.has_pigeons() or @yard.loop(loop_id).pegs.has(:bare) { return none }
  carrier = Carrier.peg(loop_id, turn.peg)
  note = try @yard.note_on(carrier)
  receiver = handout.nearest_taker(@yard, note, @yard.rig.stops(loop_id))
    else handout.receiver(@yard, note, carrier)
  @deliver(receiver, carrier, turn.who)
}
