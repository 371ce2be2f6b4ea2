// Where everything is in a frame. The east house is the mirror image of the west one.
import ./canvas { Point, point }
import ./cast { House, Resident, Storey }
import ./loops { Place }
import ./rigging { LoopId, Rigging, spots_per_span }
import ./wall { Cell }

pub const width = 1280
pub const height = 1024

// A tile's size includes its grout.
pub const tile_size = 10
pub const wall_width = wall.columns * tile_size
pub const wall_height = wall.rows * tile_size
pub const storey_height = wall_height + 12

// These are measured inward from the side of the frame.
pub const house_back = 8
pub const wall_back = 18
pub const house_front = wall_back + wall_width + 10
pub const balcony_front = house_front + 84

pub const pulley_radius = 7.0
pub const pulley_spacing = 24
pub const eaves = 104
pub const ground = 966

pub fn storey_top(storey: Storey) -> Int { eaves + storey * storey_height }

// Returns the point that's `inward` from the house's side of the frame.
pub fn house_point(house: House, inward: Int, y: Int) -> Point {
  point(F64(if house is :west { inward } else { width - inward }), F64(y))
}

// Returns the left edge of something that starts `inward` from the house's side of the frame.
pub fn left_of(house: House, inward: Int, size: Int) -> Int {
  if house is :west { inward } else { width - inward - size }
}

// Returns the top left pixel of a cell in a resident's wall.
pub fn cell_corner(owner: Resident, cell: Cell) -> (Int, Int) {
  (
    left_of(owner.house, wall_back + cell.column * tile_size, tile_size),
    storey_top(owner.storey) + cell.row * tile_size,
  )
}

pub fn balcony_floor(owner: Resident) -> Int { storey_top(owner.storey) + wall_height }

// A balcony's pulleys are on one post, in the order of their loops.
pub fn pulley(rig: Rigging, owner: Resident, loop_id: LoopId) -> Point {
  below = rig.loops_of(owner).count(other => other > loop_id)
  house_point(owner.house, balcony_front, balcony_floor(owner) - 52 - pulley_spacing * below)
}

// The stretch of a loop from one pulley to the next.
data Span { first_spot: Int, from: Point, to: Point }

// A pulley's own spot is in two spans, and at the same point in both. This gives it the one that
// leads up to it, since a garment there is slanted to follow the rope from the spot before.
fn span_at(rig: Rigging, loop_id: LoopId, spot: Int) -> Span {
  stops = rig.stops(loop_id)
  stop = max(spot - 1, 0) / spots_per_span
  Span {
    first_spot: stop * spots_per_span,
    from: pulley(rig, stops[stop], loop_id),
    to: pulley(rig, stops[stop + 1], loop_id),
  }
}

// Returns how much lower the east end of a spot's span is than the west.
pub fn fall_at(rig: Rigging, loop_id: LoopId, spot: Int) -> F64 {
  span = span_at(rig, loop_id, spot)
  run = span.to - span.from
  if run.x > 0.0 { run.y } else { -run.y }
}

// Returns where a place on a loop is. The rope sags a little between its pulleys.
pub fn on_rope(rig: Rigging, loop_id: LoopId, place: Place) -> Point {
  span = span_at(rig, loop_id, place.spot)
  share = F64(place.spot - span.first_spot) / F64(spots_per_span)
  sag = 56.0 * share * (1.0 - share)
  offset = if place.strand is :upper { -pulley_radius } else { pulley_radius }
  span.from.mix(span.to, share) + point(0.0, sag + offset)
}

test "both strands touch the pulley of every balcony that a loop serves" {
  rig = rigging.usual
  loop_id = each(rig.loop_ids())
  for stop, owner in rig.stops(loop_id) {
    upper = on_rope(rig, loop_id, Place { strand: :upper, spot: stop * spots_per_span })
    lower = on_rope(rig, loop_id, Place { strand: :lower, spot: stop * spots_per_span })
    expect upper.mix(lower, 0.5) == pulley(rig, owner, loop_id) and lower.y - upper.y == 14.0
  }
}

expect cell_corner(:ada, Cell { column: 0, row: 0 }) == (18, 104)
expect cell_corner(:milo, Cell { column: 0, row: 11 }) == (1252, 874)
