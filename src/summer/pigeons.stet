// Pigeons steal notes from the loops, and drop them on balconies.
part of summer

// Moves a pigeon on. Where it lands, it snatches a note or drops one, and then takes off again.
fn Summer.fly(edit self, bird: Bird) -> Delivery? {
  claim courtyard.are_still(old @yard, @yard)

  @flights[bird].elapsed += 1
  if @flights[bird].elapsed < pigeon.flight_ticks { return none }

  perch = @flights[bird].to
  held = @yard.note_on(:beak(bird))
  var delivery: Delivery? = none
  match perch {
    :peg(loop_id, peg) if held is none and @yard.note_on(:peg(loop_id, peg)) is not none => {
      @yard.snatch(bird, loop_id, peg)
      @queues[loop_id].forget(peg)
    }
    :balcony(receiver) if held is some(note) and @yard.can_receive(receiver, note) => {
      delivery = @deliver(receiver, :beak(bird), none)
    }
    else => {}
  }

  @flights[bird] = Flight { from: perch, to: pigeon.next_perch(@yard, bird, edit @rng), elapsed: 0 }

  delivery
}
