// When a resident writes, to whom, on which loop, and with which tile.
import random { Rng }
import ./cast { Resident }
import ./heart { Heart }
import ./rigging { LoopId, Rigging }
import ./roles { Role, Temperament }
import ./wall { Slot, Tile, Wall }

// Nobody writes unprompted once their wall has this many gaps, though they still reply.
const too_bare = 44

// Someone who is this fond of the person they write to may send a piece of their pink heart.
const ardent = 900

// The chance, each tick, of writing without being written to.
table eagerness(temperament: Temperament) -> F64 {
  :faithful           => 0.004
  :dreamer or :sleuth => 0.003
  :flirt              => 0.003
  :grandmother        => 0.0
}

// The chance, each tick, of getting round to a reply that's owed.
table promptness(temperament: Temperament) -> F64 {
  :faithful           => 0.02
  :flirt              => 0.035
  :grandmother        => 0.04
  :dreamer or :sleuth => 0.014
}

// Returns who the resident feels like writing to this tick. Replies always come first. After
// those, the flirt writes to anyone, and the others only to a sweetheart.
pub fn addressee(rig: Rigging, heart: Heart, wall: Wall, edit rng: Rng) -> Resident? {
  claim if result is some(to) and not heart.owed.is_empty() { to == heart.owed[0] }
  claim if heart.role.who is :nonna and heart.owed.is_empty() { result is none }

  temperament = heart.role.temperament
  if heart.owed.first() is some(owed) {
    return if rng.chance(promptness(temperament)) { owed } else { none }
  }

  if not rng.chance(eagerness(temperament)) or wall.gaps() >= too_bare { return none }
  if temperament is :flirt {
    rng.choice(rig.neighbors_of(heart.role.who))
  } else {
    heart.sweetheart
  }
}

// A loop, and the spots on it where a note is pegged and where it's meant to stop.
pub data Route { on: LoopId, from_spot: Int, to_spot: Int }

// If no loop joins the two, the note is sent to the balcony nearest its addressee, in hope.
// Returns none if the sender is on no loop.
pub fn route(rig: Rigging, from: Resident, to: Resident) -> Route? {
  claim if result is some(found) { found.on < rig.loops.size and rig.stops(found.on).has(from) }

  var routes = List<(Int, Route)>()
  for loop_id, stops in rig.loops {
    from_spot = rig.spot_of(loop_id, from) else continue
    for stop, neighbor in stops {
      if neighbor == from { continue }
      miss = neighbor.distance_to(to)
      routes.push((miss, Route { on: loop_id, from_spot, to_spot: stop * rigging.spots_per_span }))
    }
  }

  (_, best) = try routes.min_by(((miss, _)) => miss)
  best
}

// The faithful leave other people's tiles on the loop, unless their own wall needs patching.
// Everyone else takes whatever comes.
pub fn would_take(receiver: Role, wall: Wall, tile: Tile) -> Bool {
  partner = receiver.partner() else return true
  tile.home == partner or tile.home == receiver.who or wall.gaps() >= too_bare
}

// A writer parts with the tile that has the lowest reluctance.
fn reluctance(writer: Role, tile: Tile, is_ardent: Bool) -> Int {
  is_own = tile.home == writer.who
  match writer.temperament {
    // She passes on other people's colors before her own, but she's fond of pink.
    :grandmother => if tile.is_pink() { 2 } else { Int(is_own) }
    _ if tile.is_pink() => if is_ardent { 0 } else { 3 }
    :faithful => if is_own { 1 } else if tile.home == writer.partner() { 4 } else { 2 }
    :dreamer | :sleuth | :flirt => if is_own { 1 } else { 2 }
  }
}

// Returns the slot to pry for a note to `to`, or none if the wall is bare. Most people work outward
// from the window, a little untidily, and the flirt grabs from anywhere.
pub fn choose_slot(heart: Heart, wall: Wall, to: Resident, edit rng: Rng) -> Slot? {
  is_ardent = heart.fondness_for(to) >= ardent and rng.chance(0.25)
  untidiness = if heart.role.temperament is :flirt { 100 * wall.slots.size } else { 40 }

  var choices = List<(Int, Int, Slot)>()
  for slot, held in wall.slots {
    tile = held else continue
    choices.push((reluctance(heart.role, tile, is_ardent), slot + rng.below(untidiness), slot))
  }

  choices.min().map(((_, _, slot)) => slot)
}
