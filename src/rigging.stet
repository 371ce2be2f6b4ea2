// Which balconies each loop serves. A loop zigzags across the courtyard, with a pulley at each one.
import ./cast { Resident }
import ./line { Garment }

// How many spots there are from one pulley to the next.
pub const span = 16

pub type Loop = attic | upper | middle | long

const routes: List<List<Resident>> = [
  [:ada, :bruno, :cleo, :dario],
  [:dario, :elio, :fede, :nonna],
  [:nonna, :gilda, :uncle, :ines],
  [:lupe, :milo, :uncle, :dario],
]

// The balconies that the loop serves, from its first pulley to its last.
pub fn Loop.stops(self) -> [Resident] { routes[Int(self)] }

pub fn Loop.length(self) -> Size { (@stops().size - 1) * span + 1 }

// Returns the spot at the resident's balcony, or none if the loop doesn't go there.
pub fn Loop.spot_of(self, resident: Resident) -> Int? {
  @stops().find(resident).map(stop => stop * span)
}

pub fn loops_of(resident: Resident) -> List<Loop> {
  Loop.all.filter(rope => rope.stops().has(resident))
}

// Everyone who shares a loop with the resident.
pub fn neighbors_of(resident: Resident) -> List<Resident> {
  loops = loops_of(resident)
  Resident.all.filter(other => other != resident and loops.any(rope => rope.stops().has(other)))
}

// A garment stays on its peg all summer. `sunny_spot` is where its owner likes it to hang.
pub data Washing { garment: Garment, on: Loop, sunny_spot: Int }

pub const washing: List<Washing> = [
  Washing { garment: :dress, on: :attic, sunny_spot: 26 },
  Washing { garment: :sheet, on: :upper, sunny_spot: 42 },
  Washing { garment: :shirt, on: :upper, sunny_spot: 5 },
  Washing { garment: :sheet, on: :middle, sunny_spot: 11 },
  Washing { garment: :underpants, on: :middle, sunny_spot: 39 },
  Washing { garment: :socks, on: :long, sunny_spot: 10 },
]

// At the start, the washing is in the sun on the upper strand, where a peg's index is its spot.
pub fn Washing.peg(self) -> Int { @sunny_spot }

test "every loop serves several balconies, and crosses the courtyard between each two" {
  stops = each(Loop.all).stops()
  expect stops.size >= 3 and Set.of(stops).size == stops.size
  for at in 1..stops.size { expect stops[at - 1].house != stops[at].house }
}

test "a tile can be passed from any balcony to any other" {
  var reached = Set.of([Resident.ada])
  for _ in Loop.all {
    for rope in Loop.all {
      if rope.stops().any(stop => reached.has(stop)) { reached.extend(rope.stops()) }
    }
  }

  expect reached.size == Resident.all.size
}

test "everyone can reach their own washing" {
  expect washing.all(item => item.on.stops().has(item.garment.owner))
}
