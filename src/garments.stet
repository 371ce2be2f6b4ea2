// Paints the washing, with its hangers and pegs.
import ./canvas { Canvas, Color, Point, blend, point, white }
import ./cast { Resident }
import ./layout { on_rope, pulley_spacing, storey_height }
import ./loops { Garment, Place }
import ./rigging { LoopId, Rigging }

pub const hemp: Color = 0x5b4636
const peg_wood: Color = 0xc98d4b
const cloth_shadow: Color = 0xd5dbe8

// The steepest span between balconies that are one storey apart goes from the top pulley of the
// upper to the bottom pulley of the lower.
const to_next_storey = storey_height + (rigging.most_loops_at_balcony - 1) * pulley_spacing

// A garment that's pegged straight to a rope is slanted with it. These are the most that a span may
// rise and fall toward the east, in pixels, and leave it in about the shape that it has on its
// owner's usual loops. The socks point east, so a fall stretches them more than a rise.
table steepest(garment: Garment) -> (Int, Int) {
  :sheet or :dress      => (to_next_storey, to_next_storey)
  :shirt or :underpants => (3 * storey_height, 3 * storey_height)
  :socks                => (3 * storey_height, 2 * storey_height)
}

// A garment is drawn flat, with x along its top and y down from it. This hangs it in the breeze. On
// a rope that's too steep for it, it hangs level, from a hanger that's pegged at `hook`.
type Cloth { anchor: Point, slope: F64, breeze: F64, hook: Point? = none }

fn Cloth.new(rig: Rigging, loop_id: LoopId, garment: Garment, place: Place, tick: Int) -> Cloth {
  anchor = on_rope(rig, loop_id, place)
  breeze = 0.1 * (F64(tick) * 0.23 + anchor.y / 90.0).sin()
  (most_rise, most_fall) = steepest(garment)
  if not (F64(-most_rise) <= layout.fall_at(rig, loop_id, place.spot) <= F64(most_fall)) {
    return Cloth { anchor: anchor + point(0.0, 14.0), slope: 0.0, breeze, hook: anchor }
  }

  neighbor = if place.spot > 0 { place.spot - 1 } else { 1 }
  run = on_rope(rig, loop_id, Place { ..place, spot: neighbor }) - anchor
  Cloth { anchor, slope: run.y / run.x, breeze }
}

fn Cloth.at(self, x: Int, y: Int) -> Point {
  @anchor + point(F64(x) + @breeze * F64(y), F64(y) + @slope * F64(x))
}

fn Cloth.fill(self, edit canvas: Canvas, outline: [(Int, Int)], color: Color) {
  corners = outline.map(((x, y)) => @at(x, y))
  canvas.polygon(corners, color)
  for index, from in corners {
    canvas.stroke(from, corners[(index + 1) % corners.size], 1.0, blend(color, hemp, 0.45))
  }
}

// Fills a garment from the outline of its right half.
fn Cloth.fill_both_halves(self, edit canvas: Canvas, half: [(Int, Int)], color: Color) {
  @fill(edit canvas, half.map(corner => corner) + half.reversed().map(((x, y)) => (-x, y)), color)
}

pub fn paint(
  edit canvas: Canvas,
  garment: Garment,
  rig: Rigging,
  loop_id: LoopId,
  place: Place,
  tick: Int,
) {
  cloth = Cloth(rig, loop_id, garment, place, tick)
  match garment {
    :sheet => paint_sheet(edit canvas, cloth)
    :underpants => paint_underpants(edit canvas, cloth)
    :socks => paint_socks(edit canvas, cloth)
    :shirt => paint_shirt(edit canvas, cloth)
    :dress => paint_dress(edit canvas, cloth)
  }

  peg_from_middle = if garment is :sheet | :underpants { 42 } else { 9 }
  (left, right) = (cloth.at(-peg_from_middle, 0), cloth.at(peg_from_middle, 0))
  if cloth.hook is some(hook) { paint_hanger(edit canvas, hook, left, right) }
  for at in [left, right] { paint_peg(edit canvas, at) }
}

fn paint_hanger(edit canvas: Canvas, hook: Point, left: Point, right: Point) {
  for (from, to) in [(hook, left), (hook, right), (left, right)] {
    canvas.stroke(from, to, 1.5, hemp)
  }

  paint_peg(edit canvas, hook)
}

pub fn paint_peg(edit canvas: Canvas, at: Point) {
  canvas.stroke(at - point(0.0, 3.0), at + point(0.0, 4.0), 2.5, peg_wood)
}

fn paint_sheet(edit canvas: Canvas, cloth: Cloth) {
  cloth.fill_both_halves(edit canvas, [(46, 0), (48, 36), (46, 70), (28, 73), (10, 69)], white)
  for x in [-26, -4, 20] {
    canvas.stroke(cloth.at(x - 3, 10), cloth.at(x, 54), 2.0, cloth_shadow)
  }

  for y in [59, 63] {
    canvas.stroke(cloth.at(-45, y), cloth.at(45, y), 1.5, Resident.nonna.color)
  }
}

fn paint_underpants(edit canvas: Canvas, cloth: Cloth) {
  cloth.fill_both_halves(edit canvas, [(54, 0), (64, 30), (72, 76), (14, 84), (0, 52)], 0xfffaf0)
  cloth.fill_both_halves(edit canvas, [(54, 0), (57, 10)], Resident.uncle.color)
  canvas.stroke(cloth.at(0, 12), cloth.at(0, 48), 1.2, cloth_shadow)
  for side in [-1, 1] {
    for (x, y) in [(14, 22), (42, 21), (28, 38), (54, 42), (16, 53), (41, 56), (58, 66), (27, 71)] {
      canvas.disc(cloth.at(side * x, y), 4.5, 0xdd3b34)
    }
  }
}

// The small garments are a paler shade of their owner's color.
fn dye_of(garment: Garment) -> Color { blend(garment.owner.color, white, 0.15) }

fn paint_socks(edit canvas: Canvas, cloth: Cloth) {
  sock = [(0, 0), (9, 0), (9, 21), (17, 25), (15, 31), (0, 27)]
  for left in [-15, 5] {
    cloth.fill(edit canvas, sock.map(((x, y)) => (left + x, y)), dye_of(:socks))
    for y in [5, 12] {
      canvas.stroke(cloth.at(left + 1, y), cloth.at(left + 8, y), 2.0, white)
    }
  }
}

fn paint_shirt(edit canvas: Canvas, cloth: Cloth) {
  half = [(5, 0), (14, 0), (25, 13), (19, 18), (13, 12), (13, 38)]
  cloth.fill_both_halves(edit canvas, half, dye_of(:shirt))
  cloth.fill(edit canvas, [(-6, 0), (6, 0), (0, 8)], white)
  for y in [14, 22, 30] { canvas.disc(cloth.at(0, y), 1.2, white) }
}

fn paint_dress(edit canvas: Canvas, cloth: Cloth) {
  half = [(0, 7), (6, 0), (10, 0), (8, 19), (21, 49), (8, 52)]
  cloth.fill_both_halves(edit canvas, half, dye_of(:dress))
  canvas.stroke(cloth.at(-7, 19), cloth.at(7, 19), 3.0, white)
}
