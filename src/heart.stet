// What one resident feels, whom they owe a reply, and who they suppose a tile is from.
import ./cast { Resident }
import ./roles { Role }
import ./wall { Tile }

// What a resident can see when a tile arrives. `hauler` is none if nobody was hauling, and
// `washing_of` is the owner of any laundry that came along with it.
pub data Clues { tile: Tile, hauler: Resident? = none, washing_of: Resident? = none }

// A pink tile could be anybody's. Any other has the color of the wall where it was first set.
fn Clues.color_of(self) -> Resident? {
  if @tile.is_pink() { none } else { @tile.home }
}

const fondness_per_tile = 100
const fondness_per_pink = 250

// A resident falls for someone they're this fond of.
const smitten = 800

pub type Heart {
  pub readonly role: Role,
  pub readonly fondness: List<Int>,
  pub readonly sweetheart: Resident?,
  // Who is owed a reply, oldest first.
  pub readonly owed: List<Resident>,
}
  claim @fondness.size == Resident.all.size
  // The faithful never fall for anyone else, and the grandmother never falls for anyone.
  claim every method { @role == old @role }
  claim if @role.temperament is :faithful { @sweetheart == @role.sweetheart }
  claim if @role.who is :nonna { @sweetheart is none }

pub fn Heart.new(role: Role) -> Heart {
  var fondness = List.filled(Resident.all.size, 0)
  if role.sweetheart is some(sweetheart) { fondness[Int(sweetheart)] = smitten }
  Heart { role, fondness, sweetheart: role.sweetheart, owed: [] }
}

pub fn Heart.fondness_for(self, other: Resident) -> Int { @fondness[Int(other)] }

// Each temperament trusts the clues in its own order. With none to go on, anyone supposes that it
// came from across the way.
pub fn Heart.supposed_sender(self, clues: Clues) -> Resident {
  claim result != @role.who

  suspects: [Resident?; 4] = match @role.temperament {
    :faithful => return @role.sweetheart else never
    :dreamer => [clues.washing_of, clues.hauler, @sweetheart, clues.color_of()]
    :sleuth => [clues.color_of(), @sweetheart, clues.washing_of, clues.hauler]
    :flirt | :grandmother => [clues.hauler, clues.washing_of, clues.color_of(), @sweetheart]
  }

  for suspect in suspects {
    if suspect is some(other) and other != @role.who { return other }
  }

  @role.who.opposite()
}

// Takes a tile to heart, and returns the person it's supposed to be from.
pub fn Heart.receive(edit self, clues: Clues) -> Resident {
  claim result == (old self).supposed_sender(clues) and @role == old @role
  claim every other: Resident {
    if other == result {
      @fondness_for(other) > (old self).fondness_for(other)
    } else {
      @fondness_for(other) == (old self).fondness_for(other)
    }
  }

  claim @owed == old @owed + [result]

  sender = @supposed_sender(clues)
  @fondness[Int(sender)] += if clues.tile.is_pink() { fondness_per_pink } else { fondness_per_tile }
  @owed.push(sender)
  if @would_fall_for(sender) { @sweetheart = sender }
  sender
}

// A rival has to be well ahead, or a resident would waver between two with every tile.
fn Heart.would_fall_for(self, other: Resident) -> Bool {
  if @role.temperament is :faithful | :grandmother { return false }
  fondness = @fondness_for(other)
  fondness >= smitten and @sweetheart.map(held => 2 * fondness > 3 * @fondness_for(held)) != false
}

// Crosses off the oldest reply that's owed.
pub fn Heart.replied(edit self) {
  require not @owed.is_empty()
  claim @owed == (old @owed)[1..]

  _ = @owed.remove(0)
}

// Fondness fades each night, so an old flame can be displaced. The flirt forgets fastest.
pub fn Heart.sleep(edit self) {
  claim @owed == old @owed

  percent = if @role.temperament is :flirt { 35 } else { 10 }
  for edit fondness in @fondness { fondness -= fondness * percent / 100 }
}
