// Which balconies each loop serves. A loop zigzags across the courtyard, with a pulley at each one.
import ./cast { Resident }
import ./line { Garment }
import ./mistake { Mistake }

// How many spots there are from one pulley to the next.
pub const span = 16

const most_loops = 6
const most_loops_at_balcony = 3
const most_garments_on_loop = 3

// A loop is known by its index in the rigging.
pub type Loop = Size

// A garment stays on its peg all summer. `sunny_spot` is where its owner likes it to hang.
pub data Washing { garment: Garment, on: Loop, sunny_spot: Int }

// At the start, the washing is in the sun on the upper strand, where a peg's index is its spot.
pub fn Washing.peg(self) -> Int { @sunny_spot }

// The widest garment overhangs a balcony from up to two spots away.
pub fn Washing.is_at_balcony(self) -> Bool {
  min(@sunny_spot % span, span - @sunny_spot % span) <= 2
}

pub type Rigging { pub readonly routes: List<List<Resident>>, pub readonly washing: List<Washing> }
  claim @routes.size <= 6
  claim every who: Resident { @routes.count(stops => stops.has(who)) <= 3 }
  claim every stops in @routes { stops.size >= 2 }
  // Every garment is on a loop that its owner can haul, between its first pulley and its last.
  claim every item in @washing {
    item.on < @routes.size
      and @routes[item.on].has(item.garment.owner)
      and 0 <= item.sunny_spot <= 16 * (@routes[item.on].size - 1)
  }

pub const bare = Rigging { routes: [], washing: [] }

pub const usual = Rigging {
  routes: [
    [:ada, :bruno, :cleo, :dario],
    [:dario, :elio, :fede, :nonna],
    [:nonna, :gilda, :uncle, :ines],
    [:lupe, :milo, :uncle, :dario],
  ],
  washing: [
    Washing { garment: :dress, on: 0, sunny_spot: 26 },
    Washing { garment: :sheet, on: 1, sunny_spot: 42 },
    Washing { garment: :shirt, on: 1, sunny_spot: 5 },
    Washing { garment: :sheet, on: 2, sunny_spot: 11 },
    Washing { garment: :underpants, on: 2, sunny_spot: 39 },
    Washing { garment: :socks, on: 3, sunny_spot: 10 },
  ],
}

pub fn Rigging.add_loop(edit self, stops: [Resident]) {
  if stops.size < 2 {
    fail Mistake { reason: "a loop needs two or more balconies" }
  }

  for at, who in stops {
    if stops[..at].has(who) { fail Mistake { reason: "{who.title} is on this loop twice" } }
    if at > 0 and stops[at - 1].house == who.house {
      fail Mistake { reason: "{stops[at - 1].title} and {who.title} live in the same house" }
    }
  }

  if @routes.size >= most_loops { fail Mistake { reason: "there may be six loops at most" } }
  for who in stops {
    if @routes.count(route => route.has(who)) >= most_loops_at_balcony {
      fail Mistake { reason: "{who.title}'s balcony already has three loops" }
    }
  }

  @routes.push(stops)
}

// Hangs a garment on the last loop.
pub fn Rigging.add_washing(edit self, garment: Garment, sunny_spot: Int) {
  if @routes.is_empty() {
    fail Mistake { reason: "there's no loop above to hang it on" }
  }

  rope = @routes.size - 1
  if not @stops(rope).has(garment.owner) {
    fail Mistake {
      reason: "the loop above doesn't serve {garment.owner.title}, who owns the {garment.name}",
    }
  }

  if not (0 <= sunny_spot < @length(rope)) {
    fail Mistake { reason: "this loop's spots go from 0 to {@length(rope) - 1}" }
  }

  hung = @washing_on(rope)
  if hung.size >= most_garments_on_loop {
    fail Mistake { reason: "a loop takes three garments at most" }
  }

  if hung.any(item => item.sunny_spot == sunny_spot) {
    fail Mistake { reason: "spot {sunny_spot} already has a garment" }
  }

  @washing.push(Washing { garment, on: rope, sunny_spot })
}

pub fn Rigging.loops(self) -> List<Loop> { List.filled_by(@routes.size, rope => rope) }

// The balconies that the loop serves, from its first pulley to its last.
pub fn Rigging.stops(self, rope: Loop) -> [Resident] { @routes[rope] }

pub fn Rigging.length(self, rope: Loop) -> Size { (@stops(rope).size - 1) * span + 1 }

// Returns the spot at the resident's balcony, or none if the loop doesn't go there.
pub fn Rigging.spot_of(self, rope: Loop, resident: Resident) -> Int? {
  @stops(rope).find(resident).map(stop => stop * span)
}

pub fn Rigging.washing_on(self, rope: Loop) -> List<Washing> {
  @washing.filter(item => item.on == rope)
}

pub fn Rigging.loops_of(self, resident: Resident) -> List<Loop> {
  @loops().filter(rope => @stops(rope).has(resident))
}

// Everyone who shares a loop with the resident.
pub fn Rigging.neighbors_of(self, resident: Resident) -> List<Resident> {
  loops = @loops_of(resident)
  Resident.all.filter(other => other != resident and loops.any(rope => @stops(rope).has(other)))
}

// The resident, and everyone whom a chain of loops joins to them, in the order of the cast.
pub fn Rigging.joined_to(self, resident: Resident) -> List<Resident> {
  var reached: List<Resident> = [resident], visited = 0
  while visited < reached.size {
    for neighbor in @neighbors_of(reached[visited]) { reached.push_unique(neighbor) }
    visited += 1
  }

  Resident.all.filter(other => reached.has(other))
}
