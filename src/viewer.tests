// Reads a frame as a viewer would, from its pixels alone. The measurements and the palette are
// written out afresh, and mustn't come from the code that paints, or a slip there would be here
// too.
import ./canvas { Canvas, Color, Point, black, blend, point, white }
import ./cast { Resident }
import ./loops { Garment, Place, Strand }
import ./rigging { LoopId, Rigging }
import ./wall { Cell }

pub fn from_ppm(ppm: [u8]) -> Canvas {
  pixels = ppm.strip_prefix("P6\n1280 1024\n255\n") else panic("that isn't a frame")
  expect pixels.size == 1280 * 1024 * 3
  var frame = Canvas(1280, 1024)
  for at in 0..1280 * 1024 {
    color = u32(pixels[3 * at]) * 0x10000 + u32(pixels[3 * at + 1]) * 0x100 + pixels[3 * at + 2]
    frame.rect(at % 1280, at / 1280, 1, 1, color)
  }

  frame
}

// All that a tile's color tells.
pub data Hue { home: Resident, is_pink: Bool }

// A tile is up to 11% darker than its first wall's color or pink, or than the lattice in that wall.
pub const palette: Map<Color, Hue> = shades()

fn shades() -> Map<Color, Hue> {
  var hues = Map<Color, Hue>()
  for home in Resident.all {
    for base in [home.color, blend(home.color, white, 0.2), home.pink] {
      for percent in 0..12 {
        hues[blend(base, black, F64(percent) / 100.0)] = Hue { home, is_pink: base == home.pink }
      }
    }
  }

  hues
}

test "no shade could be from two walls, or be both pink and not" {
  expect palette.size == 12 * 3 * 12
}

// A tile that can be seen, by the pixel in its middle.
pub data Sighting { x: Int, y: Int, color: Color }

pub fn Sighting.is_at(self, at: Point) -> Bool {
  (F64(@x) - at.x).abs() <= 1.0 and (F64(@y) - at.y).abs() <= 1.0
}

// Searches the whole frame for tiles. Each is a square of one color, with a dark edge on two sides.
pub fn tiles_in(frame: Canvas) -> List<Sighting> {
  var tiles = List<Sighting>()
  for y in 4..frame.height - 4 {
    for x in 4..frame.width - 4 {
      color = frame.pixel(x + 3, y + 3)
      edge = frame.pixel(x + 4, y + 3)
      if color == edge or edge != frame.pixel(x + 3, y + 4) { continue }
      if edge != blend(color, black, 0.18) { continue }
      if frame.pixel(x, y) == color and frame.pixel(x - 4, y + 3) == color {
        tiles.push(Sighting { x, y, color })
      }
    }
  }

  tiles
}

// The middle of each of a loop's pulleys. At a balcony, later loops have the lower ones.
pub fn pulleys(loop_id: LoopId, rig: Rigging) -> List<(Int, Int)> {
  rig.loops[loop_id].map(who => {
    later = rig.loops[loop_id + 1..].count(stops => stops.has(who))
    (if who.house is :west { 432 } else { 848 }, 172 + 132 * who.storey - 24 * later)
  })
}

expect List.filled_by(4, loop_id => pulleys(loop_id, rigging.usual)) == [
  [(432, 172), (848, 172), (432, 304), (848, 256)],
  [(848, 280), (432, 436), (848, 436), (432, 544)],
  [(432, 568), (848, 568), (432, 676), (848, 700)],
  [(432, 832), (848, 832), (432, 700), (848, 304)],
]

// Where the rope is. It sags by 14 pixels between pulleys, and its strands are 14 pixels apart.
pub fn rope_at(loop_id: LoopId, place: Place, rig: Rigging = rigging.usual) -> Point {
  hubs = pulleys(loop_id, rig)
  span = min(place.spot / 16, hubs.size - 2)
  (x0, y0) = hubs[span]
  (x1, y1) = hubs[span + 1]
  along = place.spot - 16 * span
  sag = 14.0 * (1.0 - F64((along - 8) * (along - 8)) / 64.0)
  y = F64(y0) + F64((y1 - y0) * along) / 16.0 + sag
  point(F64(x0 + (x1 - x0) / 16 * along), y + if place.strand is :upper { -7.0 } else { 7.0 })
}

// The middle of a note that's pegged at a place.
pub fn note_at(loop_id: LoopId, place: Place, rig: Rigging = rigging.usual) -> Point {
  rope_at(loop_id, place, rig) + point(0.0, 9.0)
}

pub fn color_at(frame: Canvas, at: Point) -> Color {
  frame.pixel(at.x.to_int_clamped(0, frame.width - 1), at.y.to_int_clamped(0, frame.height - 1))
}

// `pegs` is how far each of its two pegs is from its middle, and `patch` is a point of plain cloth.
data Cut { pegs: Int, patch: (Int, Int), cloth: Color }

table cut_of(garment: Garment) -> Cut {
  :sheet      => Cut { pegs: 42, patch: (8, 24), cloth: white }
  :underpants => Cut { pegs: 42, patch: (0, 5), cloth: Resident.uncle.color }
  :socks      => Cut { pegs: 9, patch: (-10, 17), cloth: blend(Resident.milo.color, white, 0.15) }
  :shirt      => Cut { pegs: 9, patch: (6, 22), cloth: blend(Resident.dario.color, white, 0.15) }
  :dress      => Cut { pegs: 9, patch: (0, 32), cloth: blend(Resident.cleo.color, white, 0.15) }
}

// Says whether the garment hangs from the rope at a point, by a peg on either side of it.
// `steepest` is the greatest slope to try. No usual rope with washing needs more than 1.
fn is_hanging(frame: Canvas, garment: Garment, at: Point, steepest: Int = 1) -> Bool {
  Cut { pegs, patch, cloth } = cut_of(garment)
  for rise in -steepest * pegs..=steepest * pegs {
    reach = point(F64(pegs), F64(rise))
    below = point(F64(patch.0), F64(patch.1) + F64(rise * patch.0) / F64(pegs))
    if color_at(frame, at - reach) == 0xc98d4b
        and color_at(frame, at + reach) == 0xc98d4b
        and color_at(frame, at + below) == cloth {
      return true
    }
  }

  false
}

// Says whether the garment hangs level, from a hanger that's pegged to the rope at a point.
fn is_on_hanger(frame: Canvas, garment: Garment, at: Point) -> Bool {
  color_at(frame, at) == 0xc98d4b and is_hanging(frame, garment, at + point(0.0, 14.0), steepest: 0)
}

// Says whether the garment is on a rope of any slope at a point, either by its own pegs or on a
// hanger.
pub fn is_hung_at(frame: Canvas, garment: Garment, at: Point) -> Bool {
  is_hanging(frame, garment, at, steepest: 2) or is_on_hanger(frame, garment, at)
}

// `area` counts the pixels of a garment's main color, and `spread` is their mean squared distance
// from their middle. Stretching a garment adds to its spread, and moving or turning it doesn't.
pub data Shape { area: Int, spread: F64 }

pub fn shape_of(frame: Canvas, garment: Garment) -> Shape {
  cloth: Color = if garment is :underpants { 0xfffaf0 } else { cut_of(garment).cloth }
  var area = 0, sum = point(0.0, 0.0), squares = 0.0
  for y in 0..frame.height {
    for x in 338..942 {
      if frame.pixel(x, y) != cloth { continue }
      area += 1
      sum = sum + point(F64(x), F64(y))
      squares += F64(x * x + y * y)
    }
  }

  Shape { area, spread: squares / F64(area) - sum.length_squared() / F64(area * area) }
}

// For a picture that began all black.
pub fn has_paint_on_walls(frame: Canvas) -> Bool {
  for y in 104..884 {
    for x in 18..338 {
      if frame.pixel(x, y) != black or frame.pixel(1279 - x, y) != black { return true }
    }
  }

  false
}

// Looks along both strands of a loop for a garment.
pub fn places_of(frame: Canvas, garment: Garment, loop_id: LoopId) -> List<Place> {
  Strand.all
    .flat_map(strand => List.filled_by(49, spot => Place { strand, spot }))
    .filter(place => is_hanging(frame, garment, rope_at(loop_id, place)))
}

// Finds the pigeons, by every pixel of the green on their necks.
pub fn pigeon_necks(frame: Canvas) -> List<Point> {
  var necks = List<Point>()
  for y in 0..frame.height {
    for x in 0..frame.width {
      if frame.pixel(x, y) == 0x4f9a8c { necks.push(point(F64(x), F64(y))) }
    }
  }

  necks
}

// A tile in a beak is level with the pigeon's neck, and 12 pixels ahead of it.
pub fn Sighting.is_in_beak(self, necks: [Point]) -> Bool {
  necks.any(neck => @is_at(neck + point(12.0, 0.0)) or @is_at(neck - point(12.0, 0.0)))
}

// The middle of a cell in a wall. The east house is the mirror image of the west one.
pub fn cell_at(owner: Resident, cell: Cell) -> (Int, Int) {
  x = if owner.house is :west { 22 + 10 * cell.column } else { 1256 - 10 * cell.column }
  (x, 108 + 132 * owner.storey + 10 * cell.row)
}

// The hue of each tile in a wall.
pub fn hues_in_wall(frame: Canvas, owner: Resident) -> List<Hue> {
  List.filled_by(32 * 12, at => Cell { column: at % 32, row: at / 32 }).filter_map(cell => {
    (x, y) = cell_at(owner, cell)
    is_window = 13 <= cell.column <= 18 and 3 <= cell.row <= 8
    if is_window { none } else { palette.get(frame.pixel(x, y)) }
  })
}

// Whose color is in a resident's thought bubble, if they have one and aren't leaning out to haul.
pub fn sweetheart_of(frame: Canvas, who: Resident) -> Resident? {
  color = frame.pixel(if who.house is :west { 411 } else { 868 }, 141 + 132 * who.storey)
  Resident.all.first_where(other => other.color == color)
}

// Red, blue, green, black, purple and brown, in the order of the loops.
pub const dyes: List<Color> = [0xa80010, 0x0828c8, 0x006c14, 0x141014, 0x8c00a0, 0x704800]

fn level(color: Color, shift: Int) -> Int { (color >> shift) & 0xff }

pub fn difference(one: Color, other: Color) -> Int {
  [16, 8, 0].sum(shift => (level(one, shift) - level(other, shift)).abs())
}

// From 0 for black to 255 for white.
pub fn brightness(color: Color) -> Int {
  (30 * level(color, 16) + 59 * level(color, 8) + 11 * level(color, 0)) / 100
}

// Every pixel of just that color, between the two rows of pulleys.
pub fn find_color(frame: Canvas, color: Color) -> List<Point> {
  var found = List<Point>()
  for y in 104..896 {
    for x in 432..848 {
      if frame.pixel(x, y) == color { found.push(point(F64(x), F64(y))) }
    }
  }

  found
}
