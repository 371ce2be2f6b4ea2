// Residents pry tiles from their walls, and peg them to the loops.
part of summer

// The most ticks that someone may need to find the courage to haul a note that they've pegged.
// Meanwhile it goes wherever other people drag it.
table shyness(temperament: Temperament) -> Int {
  :faithful                           => 12
  :flirt                              => 60
  :dreamer or :sleuth or :grandmother => 240
}

// Returns the note, if one is sent, so that the claims can say what it is.
fn Summer.consider_writing(edit self, writer: Resident) -> Note? {
  claim courtyard.are_still(old @yard, @yard)
  claim if result is none { @yard == old @yard and @hearts == old @hearts }
  claim if result is some(note) {
    note.from == writer
      and (old @yard).wall(writer).slots.has(note.tile)
      and any loop_id in 0..@yard.loops.size {
        @yard.rig.stops(loop_id).has(writer) and @yard.loop(loop_id).pegs.has(:note(note))
      }
  }

  // The oldest reply is crossed off only when a note has gone to that person.
  claim if result is some(note) {
    was = (old self).heart(writer).owed
    if was.is_empty() {
      writer is not :nonna and @heart(writer).owed.is_empty()
    } else {
      was == [note.to] + @heart(writer).owed
    }
  }

  claim every other: Resident {
    if other != writer { @heart(other) == (old self).heart(other) }
  }

  to = letters.addressee(@yard.rig, @hearts[Int(writer)], @yard.walls[Int(writer)], edit @rng)
    else return none
  route = letters.route(@yard.rig, writer, to) else return none
  if @queues[route.on].has_most_turns(writer) { return none }
  peg = @yard.loop(route.on).bare_peg_at(route.from_spot) else {
    @fetch_bare_peg(writer, route.on, route.from_spot)
    return none
  }

  slot = letters.choose_slot(@hearts[Int(writer)], @yard.walls[Int(writer)], to, edit @rng)
    else return none

  @yard.send(writer, slot, to, route.on, peg)
  not_before = @tick + @rng.below(shyness(@heart(writer).role.temperament))
  @queues[route.on].book(Turn { who: writer, peg, spot: route.to_spot, not_before })
  if not @heart(writer).owed.is_empty() { @hearts[Int(writer)].replied() }
  @yard.note_on(:peg(route.on, peg))
}
