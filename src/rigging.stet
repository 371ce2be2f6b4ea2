// Which balconies each loop serves. A loop zigzags across the courtyard, with a pulley at each one.
import ./cast { Resident }
import ./line { Garment }

// How many spots there are from one pulley to the next.
pub const span = 16

// A loop is known by its index in the rigging.
pub type Loop = Size

// A garment stays on its peg all summer. `sunny_spot` is where its owner likes it to hang.
pub data Washing { garment: Garment, on: Loop, sunny_spot: Int }

// At the start, the washing is in the sun on the upper strand, where a peg's index is its spot.
pub fn Washing.peg(self) -> Int { @sunny_spot }

pub type Rigging { pub readonly routes: List<List<Resident>>, pub readonly washing: List<Washing> }

pub const usual = Rigging {
  routes: [
    [:ada, :bruno, :cleo, :dario],
    [:dario, :elio, :fede, :nonna],
    [:nonna, :gilda, :uncle, :ines],
    [:lupe, :milo, :uncle, :dario],
  ],
  washing: [
    Washing { garment: :dress, on: 0, sunny_spot: 26 },
    Washing { garment: :sheet, on: 1, sunny_spot: 42 },
    Washing { garment: :shirt, on: 1, sunny_spot: 5 },
    Washing { garment: :sheet, on: 2, sunny_spot: 11 },
    Washing { garment: :underpants, on: 2, sunny_spot: 39 },
    Washing { garment: :socks, on: 3, sunny_spot: 10 },
  ],
}

pub fn Rigging.loops(self) -> List<Loop> { List.filled_by(@routes.size, rope => rope) }

// The balconies that the loop serves, from its first pulley to its last.
pub fn Rigging.stops(self, rope: Loop) -> [Resident] { @routes[rope] }

pub fn Rigging.length(self, rope: Loop) -> Size { (@stops(rope).size - 1) * span + 1 }

// Returns the spot at the resident's balcony, or none if the loop doesn't go there.
pub fn Rigging.spot_of(self, rope: Loop, resident: Resident) -> Int? {
  @stops(rope).find(resident).map(stop => stop * span)
}

pub fn Rigging.loops_of(self, resident: Resident) -> List<Loop> {
  @loops().filter(rope => @stops(rope).has(resident))
}

// Everyone who shares a loop with the resident.
pub fn Rigging.neighbors_of(self, resident: Resident) -> List<Resident> {
  loops = @loops_of(resident)
  Resident.all.filter(other => other != resident and loops.any(rope => @stops(rope).has(other)))
}
