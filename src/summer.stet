// The simulation: residents peg notes, take turns to haul, and take in whatever stops near them.
import random { Rng }
import ./cast { Resident }
import ./courtyard { Bird, Carrier, Courtyard }
import ./handout
import ./heart { Clues, Heart }
import ./letters
import ./line { Line, Note, Place, Strand }
import ./pigeon { Flight }
import ./plans { Plan }
import ./rigging { Loop }
import ./roles { Role, Temperament }
import ./turns { Queue, Turn }
import ./wall { Tile }

// In one tick, a loop moves by at most one spot.
pub const ticks_per_day = 300

// Laundry that's within this many spots of a note seems to have come with it.
const washing_nearby = 5

// How many spots from their balcony a resident will stretch for a tile.
table reach(temperament: Temperament) -> Int {
  :faithful              => 0
  :dreamer or :sleuth    => 2
  :flirt or :grandmother => 3
}

// The most ticks that someone may need to find the courage to haul a note that they've pegged.
// Meanwhile it goes wherever other people drag it.
table shyness(temperament: Temperament) -> Int {
  :faithful                           => 12
  :flirt                              => 60
  :dreamer or :sleuth or :grandmother => 240
}

// `is_new_love` says that this was the tile that made the receiver fall for `supposed`.
pub data Delivery {
  note: Note,
  receiver: Resident,
  supposed: Resident,
  by_pigeon: Bool,
  is_new_love: Bool,
}

pub type Summer {
  pub readonly yard: Courtyard,
  pub readonly hearts: List<Heart>,
  pub readonly flights: List<Flight>,
  pub readonly tick: Int,
  queues: List<Queue>,
  rng: Rng,
}
  claim @hearts.size == Resident.all.size
  claim every owner: Resident { @hearts[Int(owner)].role.who == owner }
  claim every method { @yard.rig == old @yard.rig }
  claim every method {
    every owner: Resident { @heart(owner).role == (old self).heart(owner).role }
  }
  claim every method {
    every tile: Tile { @yard.copies(tile) == (old @yard).copies(tile) }
  }

pub fn Summer.new(seed: Int, plan: Plan = Plan.usual()) -> Summer {
  claim result.yard.rig == plan.rig and result.yard.pigeon_count() == plan.pigeons
  claim every owner: Resident { result.heart(owner).role == plan.role(owner) }

  Summer {
    yard: Courtyard(plan.rig, plan.pigeons),
    hearts: plan.roles.map(role => Heart(role)),
    flights: List.filled_by(plan.pigeons, bird => Flight.roosting(bird)),
    tick: 0,
    queues: plan.rig.routes.map(_ => Queue()),
    rng: random.new(seed),
  }
}

pub fn Summer.heart(self, owner: Resident) -> read Heart { @hearts[Int(owner)] }

// Who has their hands on the loop.
pub fn Summer.hauler(self, rope: Loop) -> Resident? { @queues[rope].hauling?.who }

// Runs one tick, and returns what was delivered in it.
pub fn Summer.step(edit self) -> List<Delivery> {
  claim every rope in 0..@yard.lines.size { moves_as_one((old @yard).line(rope), @yard.line(rope)) }
  claim @tick == old @tick + 1

  var deliveries = List<Delivery>()
  for bird in 0..@flights.size {
    invariant courtyard.are_still(old @yard, @yard)  // No pigeon moves a loop.

    if @fly(bird) is some(delivery) { deliveries.push(delivery) }
  }

  for rope in 0..@yard.lines.size {
    invariant every other in 0..@yard.lines.size {
      if other < rope {
        moves_as_one((old @yard).line(other), @yard.line(other))
      } else {
        line.is_still((old @yard).line(other), @yard.line(other))
      }
    }

    deliveries.append(@work(rope))
  }

  spec hauled = @yard
  for writer in Resident.all {
    invariant courtyard.are_still(hauled, @yard)  // Pegging a note moves no loop.

    _ = @consider_writing(writer)
  }

  for at in 0..@yard.rig.washing.size { @consider_washing(@yard.rig.washing[at]) }

  @tick += 1
  if @tick % ticks_per_day == 0 {
    for edit heart in @hearts { heart.sleep() }
  }

  deliveries
}

// Either no peg has moved, or they have all moved by one place, the same way round the loop.
spec fn moves_as_one(was: Line, now: Line) -> Bool {
  line.is_still(was, now) or line.is_hauled(was, now, :out) or line.is_hauled(was, now, :back)
}

// On the last evening the lines are cleared by hand, so that every tile is in a wall, and the
// washing is hauled back into the sun. Returns those last deliveries. A summer isn't told of the
// keeper until now, so they can't change how it goes.
pub fn Summer.end(edit self, keeper: Resident? = none) -> List<Delivery> {
  claim every tile: Tile {
    @yard.walls.sum(wall => wall.copies(tile)) == (old @yard).copies(tile)
  }

  claim every got in result {
    respects_keeper(@yard, got, keeper) and respects_chains(@yard, got)
  }

  var deliveries = List<Delivery>()
  while @yard.any_carrier() is some(carrier) {
    invariant every got in deliveries {
      respects_keeper(@yard, got, keeper) and respects_chains(@yard, got)
    }

    note = @yard.note_on(carrier) else panic("that carrier has a note")
    receiver = if keeper is some(who) and handout.can_keep(@yard, who, note) {
      who
    } else {
      handout.receiver(@yard, note, carrier)
    }

    deliveries.push(@deliver(receiver, carrier, none))
  }

  for rope in 0..@yard.lines.size { @haul_into_sun(rope) }

  @queues = @yard.lines.map(_ => Queue())
  @flights = List.filled_by(@flights.size, bird => Flight.roosting(bird))
  deliveries
}

// If the keeper ends with room to spare, they were given every last note that they may have.
spec fn respects_keeper(yard: Courtyard, got: Delivery, keeper: Resident?) -> Bool {
  if keeper is some(who) and yard.wall(who).has_room() and got.note.from != who {
    got.receiver == who
      or yard.pigeon_count() == 0 and not yard.rig.joined_to(got.note.from).has(who)
  }
}

// With no pigeons, a last note leaves its sender's chain of loops only if all the other walls on it
// end up full, whoever the keeper is.
spec fn respects_chains(yard: Courtyard, got: Delivery) -> Bool {
  joined = yard.rig.joined_to(got.note.from)
  if yard.pigeon_count() == 0 and not joined.has(got.receiver) {
    every who in joined { who == got.note.from or not yard.wall(who).has_room() }
  }
}

// The first garment is hauled the short way. If that leaves it on the lower strand, any others are
// out of place, so the loop goes on round to where it started, when they were all in the sun.
fn Summer.haul_into_sun(edit self, rope: Loop) {
  washing = @yard.rig.washing_on(rope)
  first = washing.first() else return
  while @yard.line(rope).way_to(first.peg(), first.sunny_spot) is some(way) {
    @yard.haul(rope, way)
  }

  while washing.any(item => @yard.line(rope).place(item.peg()).spot != item.sunny_spot) {
    @yard.haul(rope, :out)
  }
}

// Returns the note, if one is sent, so that the claims can say what it is.
fn Summer.consider_writing(edit self, writer: Resident) -> Note? {
  claim courtyard.are_still(old @yard, @yard)
  claim if result is none { @yard == old @yard and @hearts == old @hearts }
  claim if result is some(note) {
    note.from == writer
      and (old @yard).wall(writer).slots.has(note.tile)
      and any rope in 0..@yard.lines.size {
        @yard.rig.stops(rope).has(writer) and @yard.line(rope).pegs.has(:note(note))
      }
  }

  // The oldest reply is crossed off only when a note has gone to that person.
  claim if result is some(note) {
    was = (old self).heart(writer).owed
    if was.is_empty() {
      writer is not :nonna and @heart(writer).owed.is_empty()
    } else {
      was == [note.to] + @heart(writer).owed
    }
  }

  claim every other: Resident {
    if other != writer { @heart(other) == (old self).heart(other) }
  }

  to = letters.addressee(@yard.rig, @hearts[Int(writer)], @yard.walls[Int(writer)], edit @rng)
    else return none
  route = letters.route(@yard.rig, writer, to) else return none
  if @queues[route.on].has_most_turns(writer) { return none }
  peg = bare_peg_at(@yard.line(route.on), route.from_spot) else {
    // If there are pigeons, they'll steal what's in the way, sooner or later.
    if not @yard.has_pigeons() {
      fetch_bare_peg(edit @queues[route.on], @yard.line(route.on), writer, route.from_spot)
    }

    return none
  }

  slot = letters.choose_slot(@hearts[Int(writer)], @yard.walls[Int(writer)], to, edit @rng)
    else return none

  @yard.send(writer, slot, to, route.on, peg)
  not_before = @tick + @rng.below(shyness(@heart(writer).role.temperament))
  @queues[route.on].book(Turn { who: writer, peg, spot: route.to_spot, not_before })
  if not @heart(writer).owed.is_empty() { @hearts[Int(writer)].replied() }
  @yard.note_on(:peg(route.on, peg))
}

fn bare_peg_at(line: Line, spot: Int) -> Int? {
  Strand.all
    .map(strand => line.peg_at(Place { strand, spot }))
    .first_where(peg => line.pegs[peg] is :bare)
}

// Books a turn to haul the nearest bare peg to the spot, unless they're going to haul anyway.
fn fetch_bare_peg(edit queue: Queue, line: Line, who: Resident, spot: Int) {
  if queue.has_turn(who) { return }
  bare = List.filled_by(line.pegs.size, peg => peg).filter(peg => line.pegs[peg] is :bare)
  peg = bare.min_by(peg => (line.place(peg).spot - spot).abs()) else return
  queue.book(Turn { who, peg, spot })
}

// Now and then, someone notices that their washing has been dragged out of the sun.
fn Summer.consider_washing(edit self, item: rigging.Washing) {
  if not @rng.chance(if item.garment is :sheet | :underpants { 0.01 } else { 0.002 }) { return }
  if @yard.line(item.on).way_to(item.peg(), item.sunny_spot) is none { return }
  turn = Turn { who: item.garment.owner, peg: item.peg(), spot: item.sunny_spot }
  if not @queues[item.on].waiting.has(turn) { @queues[item.on].book(turn) }
}

fn Summer.work(edit self, rope: Loop) -> List<Delivery> {
  claim moves_as_one((old @yard).line(rope), @yard.line(rope))
  claim every other in 0..@yard.lines.size {
    if other != rope { line.is_still((old @yard).line(other), @yard.line(other)) }
  }

  turn = @queues[rope].advance(@tick) else return []
  if @yard.line(rope).way_to(turn.peg, turn.spot) is some(way) {
    @yard.haul(rope, way)
    return []
  }

  @queues[rope].finish_turn()
  var deliveries = @stop(rope, turn.who)
  if @make_room(rope, turn) is some(delivery) { deliveries.push(delivery) }
  deliveries
}

// With no pigeons, nothing else would clear a loop that has no bare peg. So the note that was just
// hauled is taken in, even by the faithful. If nobody on the loop can take it, it's handed out as a
// last note would be. Whoever used the last peg has booked a turn, so a full loop always gets here.
fn Summer.make_room(edit self, rope: Loop, turn: Turn) -> Delivery? {
  claim courtyard.are_still(old @yard, @yard)
  claim if @yard.pigeon_count() > 0 { identical(self, old self) and result is none }
  claim if @yard.pigeon_count() == 0
      and (old @yard).line(rope).pegs.get(turn.peg) is some(:note(_)) {
    @yard.line(rope).pegs.has(:bare)
  }

  if @yard.has_pigeons() or @yard.line(rope).pegs.has(:bare) { return none }
  carrier = Carrier.peg(rope, turn.peg)
  note = try @yard.note_on(carrier)
  receiver = handout.nearest_taker(@yard, note, @yard.rig.stops(rope))
    else handout.receiver(@yard, note, carrier)
  @deliver(receiver, carrier, turn.who)
}

// When a loop stops, everyone on it takes in the notes within their reach, other than their own.
fn Summer.stop(edit self, rope: Loop, hauler: Resident) -> List<Delivery> {
  claim courtyard.are_still(old @yard, @yard)

  var deliveries = List<Delivery>()
  for peg in 0..@yard.line(rope).pegs.size {
    :note(note) = @yard.line(rope).pegs[peg] else continue
    receiver = @within_reach(rope, @yard.line(rope).place(peg).spot) else continue
    wall = @yard.wall(receiver)
    if @yard.can_receive(receiver, note)
        and letters.would_take(@heart(receiver).role, wall, note.tile) {
      deliveries.push(@deliver(receiver, :peg(rope, peg), hauler))
    }
  }

  deliveries
}

fn Summer.within_reach(self, rope: Loop, spot: Int) -> Resident? {
  for stop, resident in @yard.rig.stops(rope) {
    if (spot - stop * rigging.span).abs() <= reach(@heart(resident).role.temperament) {
      return resident
    }
  }

  none
}

// Moves a pigeon on. Where it lands, it snatches a note or drops one, and then takes off again.
fn Summer.fly(edit self, bird: Bird) -> Delivery? {
  claim courtyard.are_still(old @yard, @yard)

  @flights[bird].elapsed += 1
  if @flights[bird].elapsed < pigeon.flight_ticks { return none }

  perch = @flights[bird].to
  held = @yard.note_on(:beak(bird))
  var delivery: Delivery? = none
  match perch {
    :peg(rope, peg) if held is none and @yard.note_on(:peg(rope, peg)) is not none => {
      @yard.snatch(bird, rope, peg)
      @queues[rope].forget(peg)
    }
    :balcony(receiver) if held is some(note) and @yard.can_receive(receiver, note) => {
      delivery = @deliver(receiver, :beak(bird), none)
    }
    else => {}
  }

  @flights[bird] = Flight { from: perch, to: pigeon.next_perch(@yard, bird, edit @rng), elapsed: 0 }

  delivery
}

fn Summer.deliver(edit self, receiver: Resident, carrier: Carrier, hauler: Resident?) -> Delivery {
  proved require @yard.wall(receiver).has_room()
  proved require @yard.note_on(carrier)?.from != receiver
  claim result.receiver == receiver and (old @yard).note_on(carrier) == result.note
  claim courtyard.is_cemented((old @yard).wall(receiver), @yard.wall(receiver), result.note.tile)
  claim is_taken_to_heart((old self).heart(receiver), @heart(receiver), result.supposed)
  claim every other: Resident {
    if other != receiver { @heart(other) == (old self).heart(other) }
  }

  claim courtyard.are_still(old @yard, @yard)

  note = @yard.receive(receiver, carrier)
  var clues = Clues { tile: note.tile, hauler }
  if carrier is :peg(rope, peg) {
    clues.washing_of = washing_near(@yard.line(rope), peg)
    @queues[rope].forget(peg)
  }

  edit heart = @hearts[Int(receiver)]
  was = heart.sweetheart
  supposed = heart.receive(clues)
  Delivery {
    note,
    receiver,
    supposed,
    by_pigeon: carrier is :beak(_),
    is_new_love: heart.sweetheart != was,
  }
}

spec fn is_taken_to_heart(was: Heart, now: Heart, sender: Resident) -> Bool {
  sender != was.role.who
    and now.fondness[Int(sender)] > was.fondness[Int(sender)]
    and now.owed == was.owed + [sender]
}

// Returns the owner of the laundry that's nearest the peg, if any is nearby.
fn washing_near(line: Line, peg: Int) -> Resident? {
  var owner: Resident? = none, nearest = washing_nearby + 1
  for other, load in line.pegs {
    :laundry(garment) = load else continue
    distance = (line.place(other).spot - line.place(peg).spot).abs()
    if distance < nearest {
      owner = garment.owner
      nearest = distance
    }
  }

  owner
}
