// Who is given a note that's passed by hand. That happens to clear a jam, and on the last evening.
import ./cast { Resident }
import ./courtyard { Carrier, Courtyard }
import ./loops { Note }

// Not even the keeper is given their own note. And with no pigeons, a tile never leaves its chain
// of loops.
pub fn can_keep(yard: Courtyard, keeper: Resident, note: Note) -> Bool {
  yard.can_receive(keeper, note)
    and (yard.has_pigeons() or yard.rig.joined_to(note.from).has(keeper))
}

// A note on a loop stays among those who are joined to its sender, if any of them can take it.
//
// Someone always has room. No wall ever has over 44 gaps, since that's where its owner stops
// writing first (`letters.too_bare`), and any two walls start with 56. So the sender never has all
// the gaps in the courtyard, or with no pigeons, all those on their own chain of loops.
pub fn receiver(yard: Courtyard, note: Note, carrier: Carrier) -> Resident {
  spec joined = yard.rig.joined_to(note.from)
  claim if carrier is :peg(_, _)
      and joined.any(who => yard.wall(who).has_room() and who != note.from) {
    is_nearest_taker(yard, note, joined, result)
  } else {
    is_nearest_taker(yard, note, Resident.all, result)
  }

  if carrier is :peg(_, _)
      and nearest_taker(yard, note, yard.rig.joined_to(note.from)) is some(taker) {
    return taker
  }

  nearest_taker(yard, note, Resident.all)
    else panic("no wall has over 44 gaps, and any two start with 56, so another has room")
}

pub fn nearest_taker(yard: Courtyard, note: Note, among: [Resident]) -> Resident? {
  claim (result is not none) == among.any(who => yard.wall(who).has_room() and who != note.from)
  claim if result is some(taker) { is_nearest_taker(yard, note, among, taker) }

  among
    .filter(resident => yard.can_receive(resident, note))
    .min_by(resident => resident.distance_to(note.to))
}

// A note goes to its addressee, or if their wall is full, to the nearest who has room, other than
// its sender.
spec fn is_nearest_taker(yard: Courtyard, note: Note, among: [Resident], who: Resident) -> Bool {
  among.has(who) and yard.wall(who).has_room() and who != note.from and every other in among {
    if yard.wall(other).has_room() and other != note.from {
      who.distance_to(note.to) <= other.distance_to(note.to)
        and (other != note.to or who == note.to)
    }
  }
}
