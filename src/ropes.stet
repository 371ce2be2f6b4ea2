// Paints the loops, with whatever is pegged to them.
import ./canvas { Canvas, Color, Point, point, white }
import ./courtyard { Courtyard }
import ./garments { hemp, paint_peg }
import ./houses
import ./layout { on_rope, pulley_radius }
import ./loops { Place, Strand }
import ./rigging { LoopId, Rigging }
import ./wall { Tile }

const brass: Color = 0xe0b04f

// One for each loop. They're dark, to show against the sky at dusk as well as at noon.
const rope_colors: List<Color> = [0xa80010, 0x0828c8, 0x006c14, 0x141014, 0x8c00a0, 0x704800]

// Notes come last, so that no washing hides one.
pub fn paint(edit canvas: Canvas, yard: Courtyard, tick: Int) {
  for loop_id in yard.rig.loop_ids() { paint_loop(edit canvas, yard.rig, loop_id) }
  for loop_id in yard.rig.loop_ids() {
    for peg, load in yard.loop(loop_id).pegs {
      :laundry(garment) = load else continue
      garments.paint(edit canvas, garment, yard.rig, loop_id, yard.loop(loop_id).place(peg), tick)
    }
  }

  for loop_id in yard.rig.loop_ids() {
    for peg, load in yard.loop(loop_id).pegs {
      :note(note) = load else continue
      at = on_rope(yard.rig, loop_id, yard.loop(loop_id).place(peg))
      paint_loose_tile(edit canvas, at + point(0.0, 9.0), note.tile)
      paint_peg(edit canvas, at)
    }
  }
}

fn paint_loop(edit canvas: Canvas, rig: Rigging, loop_id: LoopId) {
  for strand in Strand.all {
    for spot in 1..rig.length(loop_id) {
      from = on_rope(rig, loop_id, Place { strand, spot: spot - 1 })
      canvas.stroke(from, on_rope(rig, loop_id, Place { strand, spot }), 1.2, rope_colors[loop_id])
    }
  }

  for owner in rig.stops(loop_id) {
    for (radius, color) in [
      (pulley_radius + 0.6, hemp),
      (pulley_radius - 1.5, brass),
      (1.8, hemp),
    ] {
      canvas.disc(layout.pulley(rig, owner, loop_id), radius, color)
    }
  }
}

// A tile that's out of its wall has a white rim, which shows it up against the sky.
pub fn paint_loose_tile(edit canvas: Canvas, center: Point, tile: Tile) {
  left = (center.x - 4.0).to_int_clamped(0, layout.width)
  top = (center.y - 4.0).to_int_clamped(0, layout.height)
  canvas.rect(left - 1, top - 1, layout.tile_size + 1, layout.tile_size + 1, white)
  houses.paint_tile(edit canvas, left, top, tile)
}

test "a note is painted in its own glaze, and moves when its loop is hauled" {
  var yard = Courtyard(rigging.usual, 2)
  yard.send(:ada, 40, :bruno, 0, 0)
  for _ in 0..8 { yard.haul(0, :out) }

  var canvas = Canvas(layout.width, layout.height)
  paint(edit canvas, yard, 0)
  expect canvas.pixel(640, 190) == houses.glaze(Tile { home: :ada, first_slot: 40 })
}
