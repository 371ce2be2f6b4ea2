// Paints the loops, and the washing and the notes that are pegged to them.
import ./canvas { Canvas, Color, Point, blend, point, white }
import ./cast { Resident }
import ./courtyard { Courtyard }
import ./houses
import ./layout { on_rope, pulley_radius, pulley_spacing, storey_height }
import ./loops { Garment, Place, Strand }
import ./rigging { LoopId, Rigging }
import ./wall { Tile }

const hemp: Color = 0x5b4636
const brass: Color = 0xe0b04f
const peg_wood: Color = 0xc98d4b
const cloth_shadow: Color = 0xd5dbe8

// One for each loop. They're dark, to show against the sky at dusk as well as at noon.
const rope_colors: List<Color> = [0xa80010, 0x0828c8, 0x006c14, 0x141014, 0x8c00a0, 0x704800]

// Notes come last, so that no washing hides one.
pub fn paint(edit canvas: Canvas, yard: Courtyard, tick: Int) {
  for loop_id in yard.rig.loop_ids() { paint_loop(edit canvas, yard.rig, loop_id) }
  for loop_id in yard.rig.loop_ids() {
    for peg, load in yard.loop(loop_id).pegs {
      :laundry(garment) = load else continue
      paint_garment(
        edit canvas,
        garment,
        Cloth(yard.rig, loop_id, garment, yard.loop(loop_id).place(peg), tick),
      )
    }
  }

  for loop_id in yard.rig.loop_ids() {
    for peg, load in yard.loop(loop_id).pegs {
      :note(note) = load else continue
      at = on_rope(yard.rig, loop_id, yard.loop(loop_id).place(peg))
      paint_loose_tile(edit canvas, at + point(0.0, 9.0), note.tile)
      paint_peg(edit canvas, at)
    }
  }
}

fn paint_loop(edit canvas: Canvas, rig: Rigging, loop_id: LoopId) {
  for strand in Strand.all {
    for spot in 1..rig.length(loop_id) {
      from = on_rope(rig, loop_id, Place { strand, spot: spot - 1 })
      canvas.stroke(from, on_rope(rig, loop_id, Place { strand, spot }), 1.2, rope_colors[loop_id])
    }
  }

  for owner in rig.stops(loop_id) {
    for (radius, color) in [
      (pulley_radius + 0.6, hemp),
      (pulley_radius - 1.5, brass),
      (1.8, hemp),
    ] {
      canvas.disc(layout.pulley(rig, owner, loop_id), radius, color)
    }
  }
}

// A tile that's out of its wall has a white rim, which shows it up against the sky.
pub fn paint_loose_tile(edit canvas: Canvas, center: Point, tile: Tile) {
  left = (center.x - 4.0).to_int_clamped(0, layout.width)
  top = (center.y - 4.0).to_int_clamped(0, layout.height)
  canvas.rect(left - 1, top - 1, layout.tile_size + 1, layout.tile_size + 1, white)
  houses.paint_tile(edit canvas, left, top, tile)
}

fn paint_peg(edit canvas: Canvas, at: Point) {
  canvas.stroke(at - point(0.0, 3.0), at + point(0.0, 4.0), 2.5, peg_wood)
}

// The steepest span between balconies that are one storey apart goes from the top pulley of the
// upper to the bottom pulley of the lower.
const to_next_storey = storey_height + (rigging.most_loops_at_balcony - 1) * pulley_spacing

// A garment that's pegged straight to a rope is slanted with it. These are the most that a span may
// rise and fall toward the east, in pixels, and leave it in about the shape that it has on its
// owner's usual loops. The socks point east, so a fall stretches them more than a rise.
table steepest(garment: Garment) -> (Int, Int) {
  :sheet or :dress      => (to_next_storey, to_next_storey)
  :shirt or :underpants => (3 * storey_height, 3 * storey_height)
  :socks                => (3 * storey_height, 2 * storey_height)
}

// A garment is drawn flat, with x along its top and y down from it. This hangs it in the breeze. On
// a rope that's too steep for it, it hangs level, from a hanger that's pegged at `hook`.
type Cloth { anchor: Point, slope: F64, breeze: F64, hook: Point? = none }

fn Cloth.new(rig: Rigging, loop_id: LoopId, garment: Garment, place: Place, tick: Int) -> Cloth {
  anchor = on_rope(rig, loop_id, place)
  breeze = 0.1 * (F64(tick) * 0.23 + anchor.y / 90.0).sin()
  (most_rise, most_fall) = steepest(garment)
  if not (F64(-most_rise) <= layout.fall_at(rig, loop_id, place.spot) <= F64(most_fall)) {
    return Cloth { anchor: anchor + point(0.0, 14.0), slope: 0.0, breeze, hook: anchor }
  }

  neighbor = if place.spot > 0 { place.spot - 1 } else { 1 }
  run = on_rope(rig, loop_id, Place { ..place, spot: neighbor }) - anchor
  Cloth { anchor, slope: run.y / run.x, breeze }
}

fn Cloth.at(self, x: Int, y: Int) -> Point {
  @anchor + point(F64(x) + @breeze * F64(y), F64(y) + @slope * F64(x))
}

fn Cloth.fill(self, edit canvas: Canvas, outline: [(Int, Int)], color: Color) {
  corners = outline.map(((x, y)) => @at(x, y))
  canvas.polygon(corners, color)
  for index, from in corners {
    canvas.stroke(from, corners[(index + 1) % corners.size], 1.0, blend(color, hemp, 0.45))
  }
}

// Fills a garment from the outline of its right half.
fn Cloth.fill_both_halves(self, edit canvas: Canvas, half: [(Int, Int)], color: Color) {
  @fill(edit canvas, half.map(corner => corner) + half.reversed().map(((x, y)) => (-x, y)), color)
}

fn paint_garment(edit canvas: Canvas, garment: Garment, cloth: Cloth) {
  color = blend(garment.owner.color, white, 0.15)
  match garment {
    :sheet => paint_sheet(edit canvas, cloth)
    :underpants => paint_underpants(edit canvas, cloth)
    :shirt => {
      half = [(5, 0), (14, 0), (25, 13), (19, 18), (13, 12), (13, 38)]
      cloth.fill_both_halves(edit canvas, half, color)
      cloth.fill(edit canvas, [(-6, 0), (6, 0), (0, 8)], white)
      for y in [14, 22, 30] { canvas.disc(cloth.at(0, y), 1.2, white) }
    }
    :dress => {
      cloth.fill_both_halves(
        edit canvas,
        [(0, 7), (6, 0), (10, 0), (8, 19), (21, 49), (8, 52)],
        color,
      )
      canvas.stroke(cloth.at(-7, 19), cloth.at(7, 19), 3.0, white)
    }
    :socks => for left in [-15, 5] {
      sock = [(0, 0), (9, 0), (9, 21), (17, 25), (15, 31), (0, 27)]
      cloth.fill(edit canvas, sock.map(((x, y)) => (left + x, y)), color)
      for y in [5, 12] {
        canvas.stroke(cloth.at(left + 1, y), cloth.at(left + 8, y), 2.0, white)
      }
    }
  }

  peg_from_middle = if garment is :sheet | :underpants { 42 } else { 9 }
  pegs = [cloth.at(-peg_from_middle, 0), cloth.at(peg_from_middle, 0)]
  if cloth.hook is some(hook) {
    for (from, to) in [(hook, pegs[0]), (hook, pegs[1]), (pegs[0], pegs[1])] {
      canvas.stroke(from, to, 1.5, hemp)
    }

    paint_peg(edit canvas, hook)
  }

  for at in pegs { paint_peg(edit canvas, at) }
}

fn paint_sheet(edit canvas: Canvas, cloth: Cloth) {
  cloth.fill_both_halves(edit canvas, [(46, 0), (48, 36), (46, 70), (28, 73), (10, 69)], white)
  for x in [-26, -4, 20] {
    canvas.stroke(cloth.at(x - 3, 10), cloth.at(x, 54), 2.0, cloth_shadow)
  }

  for y in [59, 63] {
    canvas.stroke(cloth.at(-45, y), cloth.at(45, y), 1.5, Resident.nonna.color)
  }
}

fn paint_underpants(edit canvas: Canvas, cloth: Cloth) {
  cloth.fill_both_halves(edit canvas, [(54, 0), (64, 30), (72, 76), (14, 84), (0, 52)], 0xfffaf0)
  cloth.fill_both_halves(edit canvas, [(54, 0), (57, 10)], Resident.uncle.color)
  canvas.stroke(cloth.at(0, 12), cloth.at(0, 48), 1.2, cloth_shadow)
  for side in [-1, 1] {
    for (x, y) in [(14, 22), (42, 21), (28, 38), (54, 42), (16, 53), (41, 56), (58, 66), (27, 71)] {
      canvas.disc(cloth.at(side * x, y), 4.5, 0xdd3b34)
    }
  }
}

test "a note is painted in its own glaze, and moves when its loop is hauled" {
  var yard = Courtyard(rigging.usual, 2)
  yard.send(:ada, 40, :bruno, 0, 0)
  for _ in 0..8 { yard.haul(0, :out) }

  var canvas = Canvas(layout.width, layout.height)
  paint(edit canvas, yard, 0)
  expect canvas.pixel(640, 190) == houses.glaze(Tile { home: :ada, first_slot: 40 })
}
