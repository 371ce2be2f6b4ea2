// Which balconies each loop serves. A loop zigzags across the courtyard, with a pulley at each one.
import ./cast { Resident }
import ./loops { Garment }
import ./mistake { Mistake }

// How many spots there are from one pulley to the next.
pub const spots_per_span = 16

const most_loops = 6
pub const most_loops_at_balcony = 3
const most_garments_on_loop = 3

// A loop is known by its index in the rigging.
pub type LoopId = Size

// A garment stays on its peg all summer. `sunny_spot` is where its owner likes it to hang.
pub data Washing { garment: Garment, on: LoopId, sunny_spot: Int }

// At the start, the washing is in the sun on the upper strand, where a peg's index is its spot.
pub fn Washing.peg(self) -> Int { @sunny_spot }

// The widest garment overhangs a balcony from up to two spots away.
pub fn Washing.is_at_balcony(self) -> Bool {
  min(@sunny_spot % spots_per_span, spots_per_span - @sunny_spot % spots_per_span) <= 2
}

// Each of the loops is given by its stops: the balconies that it serves.
pub type Rigging { pub readonly loops: List<List<Resident>>, pub readonly washing: List<Washing> }
  claim @loops.size <= 6
  claim every who: Resident { @loops.count(stops => stops.has(who)) <= 3 }
  claim every stops in @loops { stops.size >= 2 }
  // Every garment is on a loop that its owner can haul, between its first pulley and its last.
  claim every item in @washing {
    item.on < @loops.size
      and @loops[item.on].has(item.garment.owner)
      and 0 <= item.sunny_spot <= 16 * (@loops[item.on].size - 1)
  }

pub const bare = Rigging { loops: [], washing: [] }

pub const usual = Rigging {
  loops: [
    [:ada, :bruno, :cleo, :dario],
    [:dario, :elio, :fede, :nonna],
    [:nonna, :gilda, :uncle, :ines],
    [:lupe, :milo, :uncle, :dario],
  ],
  washing: [
    Washing { garment: :dress, on: 0, sunny_spot: 26 },
    Washing { garment: :sheet, on: 1, sunny_spot: 42 },
    Washing { garment: :shirt, on: 1, sunny_spot: 5 },
    Washing { garment: :sheet, on: 2, sunny_spot: 11 },
    Washing { garment: :underpants, on: 2, sunny_spot: 39 },
    Washing { garment: :socks, on: 3, sunny_spot: 10 },
  ],
}

pub fn Rigging.add_loop(edit self, stops: [Resident]) {
  if stops.size < 2 {
    fail Mistake { reason: "a loop needs two or more balconies" }
  }

  for at, who in stops {
    if stops[..at].has(who) { fail Mistake { reason: "{who.title} is on this loop twice" } }
    if at > 0 and stops[at - 1].house == who.house {
      fail Mistake { reason: "{stops[at - 1].title} and {who.title} live in the same house" }
    }
  }

  if @loops.size >= most_loops { fail Mistake { reason: "there may be six loops at most" } }
  for who in stops {
    if @loops.count(other => other.has(who)) >= most_loops_at_balcony {
      fail Mistake { reason: "{who.title}'s balcony already has three loops" }
    }
  }

  @loops.push(stops)
}

// Hangs a garment on the last loop.
pub fn Rigging.add_washing(edit self, garment: Garment, sunny_spot: Int) {
  if @loops.is_empty() {
    fail Mistake { reason: "there's no loop above to hang it on" }
  }

  loop_id = @loops.size - 1
  if not @stops(loop_id).has(garment.owner) {
    fail Mistake {
      reason: "the loop above doesn't serve {garment.owner.title}, who owns the {garment.name}",
    }
  }

  if not (0 <= sunny_spot < @length(loop_id)) {
    fail Mistake { reason: "this loop's spots go from 0 to {@length(loop_id) - 1}" }
  }

  hung = @washing_on(loop_id)
  if hung.size >= most_garments_on_loop {
    fail Mistake { reason: "a loop takes three garments at most" }
  }

  if hung.any(item => item.sunny_spot == sunny_spot) {
    fail Mistake { reason: "spot {sunny_spot} already has a garment" }
  }

  @washing.push(Washing { garment, on: loop_id, sunny_spot })
}

pub fn Rigging.loop_ids(self) -> List<LoopId> { List.filled_by(@loops.size, loop_id => loop_id) }

// The balconies that the loop serves, from its first pulley to its last.
pub fn Rigging.stops(self, loop_id: LoopId) -> [Resident] { @loops[loop_id] }

pub fn Rigging.length(self, loop_id: LoopId) -> Size {
  (@stops(loop_id).size - 1) * spots_per_span + 1
}

// Returns the spot at the resident's balcony, or none if the loop doesn't go there.
pub fn Rigging.spot_of(self, loop_id: LoopId, resident: Resident) -> Int? {
  @stops(loop_id).find(resident).map(stop => stop * spots_per_span)
}

pub fn Rigging.washing_on(self, loop_id: LoopId) -> List<Washing> {
  @washing.filter(item => item.on == loop_id)
}

pub fn Rigging.loops_of(self, resident: Resident) -> List<LoopId> {
  @loop_ids().filter(loop_id => @stops(loop_id).has(resident))
}

// Everyone who shares a loop with the resident.
pub fn Rigging.neighbors_of(self, resident: Resident) -> List<Resident> {
  theirs = @loops_of(resident)
  Resident.all.filter(
    other => other != resident and theirs.any(loop_id => @stops(loop_id).has(other))
  )
}

// The resident, and everyone whom a chain of loops joins to them, in the order of the cast.
pub fn Rigging.joined_to(self, resident: Resident) -> List<Resident> {
  var reached: List<Resident> = [resident], visited = 0
  while visited < reached.size {
    for neighbor in @neighbors_of(reached[visited]) { reached.push_unique(neighbor) }
    visited += 1
  }

  Resident.all.filter(other => reached.has(other))
}
