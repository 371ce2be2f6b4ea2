// Every delivery ends here, however the note came: its tile is cemented, and taken to heart.
part of summer

// Laundry that's within this many spots of a note seems to have come with it.
const washing_nearby = 5

fn Summer.deliver(edit self, receiver: Resident, carrier: Carrier, hauler: Resident?) -> Delivery {
  proved require @yard.wall(receiver).has_room()
  proved require @yard.note_on(carrier)?.from != receiver
  claim result.receiver == receiver and (old @yard).note_on(carrier) == result.note
  claim courtyard.is_cemented((old @yard).wall(receiver), @yard.wall(receiver), result.note.tile)
  claim is_taken_to_heart((old self).heart(receiver), @heart(receiver), result.supposed)
  claim every other: Resident {
    if other != receiver { @heart(other) == (old self).heart(other) }
  }

  claim courtyard.are_still(old @yard, @yard)

  note = @yard.receive(receiver, carrier)
  var clues = Clues { tile: note.tile, hauler }
  if carrier is :peg(loop_id, peg) {
    clues.washing_of = washing_near(@yard.loop(loop_id), peg)
    @queues[loop_id].forget(peg)
  }

  edit heart = @hearts[Int(receiver)]
  was = heart.sweetheart
  supposed = heart.receive(clues)
  Delivery {
    note,
    receiver,
    supposed,
    by_pigeon: carrier is :beak(_),
    is_new_love: heart.sweetheart != was,
  }
}

spec fn is_taken_to_heart(was: Heart, now: Heart, sender: Resident) -> Bool {
  sender != was.role.who
    and now.fondness[Int(sender)] > was.fondness[Int(sender)]
    and now.owed == was.owed + [sender]
}

// Returns the owner of the laundry that's nearest the peg, if any is nearby.
fn washing_near(the_loop: Loop, peg: Int) -> Resident? {
  var owner: Resident? = none, nearest = washing_nearby + 1
  for other, load in the_loop.pegs {
    :laundry(garment) = load else continue
    distance = (the_loop.place(other).spot - the_loop.place(peg).spot).abs()
    if distance < nearest {
      owner = garment.owner
      nearest = distance
    }
  }

  owner
}
