// Notes that nobody takes in can use up the pegs at a balcony, or on a whole loop. Pigeons steal
// what's in the way, sooner or later. With no pigeons, the residents clear the jam in two steps: a
// writer fetches a bare peg, and whoever uses a loop's last one makes room again.
part of summer

// For a writer who has found no bare peg at their balcony. They book a turn to haul over the
// nearest, unless they're going to haul anyway.
fn Summer.fetch_bare_peg(edit self, writer: Resident, rope: Loop, spot: Int) {
  if @yard.has_pigeons() or @queues[rope].has_turn(writer) { return }
  line = @yard.line(rope)
  bare = List.filled_by(line.pegs.size, peg => peg).filter(peg => line.pegs[peg] is :bare)
  peg = bare.min_by(peg => (line.place(peg).spot - spot).abs()) else return
  @queues[rope].book(Turn { who: writer, peg, spot })
}

// For the end of each turn. If the loop has no bare peg, the note that was just hauled is taken in,
// even by the faithful. If nobody on the loop can take it, it's passed by hand. Whoever used the
// last peg has booked a turn, so a full loop always gets here.
fn Summer.make_room(edit self, rope: Loop, turn: Turn) -> Delivery? {
  claim courtyard.are_still(old @yard, @yard)
  claim if @yard.pigeon_count() > 0 { identical(self, old self) and result is none }
  claim if @yard.pigeon_count() == 0
      and (old @yard).line(rope).pegs.get(turn.peg) is some(:note(_)) {
    @yard.line(rope).pegs.has(:bare)
  }

  if @yard.has_pigeons() or @yard.line(rope).pegs.has(:bare) { return none }
  carrier = Carrier.peg(rope, turn.peg)
  note = try @yard.note_on(carrier)
  receiver = handout.nearest_taker(@yard, note, @yard.rig.stops(rope))
    else handout.receiver(@yard, note, carrier)
  @deliver(receiver, carrier, turn.who)
}
