import codec
import sha256
import ./cast { Resident }
import ./loops { Garment }
import ./plans
import ./samples { usual_loops }
import ./viewer

// Where a peg is after its loop has been hauled out, counted round from the first pulley.
fn after_hauls(peg: Int, hauls: Int) -> Place {
  around = (peg + hauls) % 98
  if around < 49 { return Place { strand: :upper, spot: around } }
  Place { strand: :lower, spot: 97 - around }
}

fn painted(yard: Courtyard, tick: Int) -> Canvas {
  var canvas = Canvas(layout.width, layout.height)
  paint(edit canvas, yard, tick)
  canvas
}

// The loops are hauled together, from different starts, so that one can't pass for another.
test "notes go all the way round every loop, out on the upper strand and back on the lower" {
  set_time_limit(120s)
  var yard = Courtyard(rigging.usual, 2)
  for at, loop_id in usual_loops {
    yard.send(Resident.all[at], 40, :milo, loop_id, 0)
    yard.send(Resident.all[at + 4], 40, :milo, loop_id, 60)
    for _ in 0..3 * at { yard.haul(loop_id, :out) }
  }

  for hauls in 0..98 {
    seen = viewer.tiles_in(painted(yard, hauls))
    expect seen.size == 8
    for at, loop_id in usual_loops {
      for (peg, home) in [(0, Resident.all[at]), (60, Resident.all[at + 4])] {
        middle = viewer.note_at(loop_id, after_hauls(peg, 3 * at + hauls))
        expect seen.any(tile => tile.is_at(middle) and viewer.palette.get(tile.color)?.home == home)
      }

      yard.haul(loop_id, :out)
    }
  }
}

test "the washing goes all the way round with its loop, and is never in two places" {
  set_time_limit(120s)
  var yard = Courtyard(rigging.usual, 2)
  loop_id = each(usual_loops)
  items = rigging.usual.washing.filter(item => item.on == loop_id)
  for hauls in 0..98 {
    frame = painted(yard, hauls)
    places = items.map(item => after_hauls(item.sunny_spot, hauls))
    seen = items.map(item => viewer.places_of(frame, item.garment, loop_id))

    // When two garments pass each other, one may be hidden.
    is_passing = places is [one, other] and (one.spot - other.spot).abs() <= 3
    expect seen.count(found => found.is_empty()) <= Int(is_passing)
    for at, found in seen {
      if found.is_empty() { continue }
      expect found.has(places[at])

      // Beside a pulley, the rope doubles back within a peg's length of itself.
      hook = viewer.rope_at(loop_id, places[at])
      expect found.all(place => (viewer.rope_at(loop_id, place) - hook).length() < 8.0)
    }

    yard.haul(loop_id, :out)
  }
}

test "both strands are painted, all the way along" {
  var frame = Canvas(layout.width, layout.height)
  loop_id = each(usual_loops)
  paint_loop(edit frame, rigging.usual, loop_id)
  for peg in 0..98 {
    expect viewer.color_at(frame, viewer.rope_at(loop_id, after_hauls(peg, 0))) != canvas.black
  }
}

test "any loop has a brass pulley at each of its balconies, and two strands between them" (
  seed: Int,
) {
  rig = samples.random_plan(seed).rig
  for loop_id, stops in rig.loops {
    var frame = Canvas(layout.width, layout.height)
    paint_loop(edit frame, rig, loop_id)
    for (x, y) in viewer.pulleys(loop_id, rig) { expect frame.pixel(x + 3, y) == 0xe0b04f }
    for strand in Strand.all {
      for spot in 0..=16 * (stops.size - 1) {
        expect viewer.color_at(frame, viewer.rope_at(loop_id, Place { strand, spot }, rig))
          != canvas.black
      }
    }
  }
}

fn painted_plan(text: Str) -> Canvas { painted(Courtyard(plans.parse(text).rig, 0), 0) }

test "the dress and the socks keep their shapes on steep ropes" {
  steep = painted_plan("loop Ada Milo Cleo\nwashing socks 8\nwashing dress 24")
  level = painted_plan("loop Cleo Dario\nwashing dress 8\nloop Lupe Milo\nwashing socks 8")
  garment = each(Garment.dress, :socks)
  expect viewer.shape_of(steep, garment).spread < 1.1 * viewer.shape_of(level, garment).spread
}

// Paints a garment on the first of some loops, but not the loops themselves.
fn hung_alone(loops: [List<Resident>], garment: Garment, place: Place) -> (Canvas, Rigging) {
  var rig = rigging.bare
  for stops in loops { rig.add_loop(stops) }
  var frame = Canvas(layout.width, layout.height)
  garments.paint(edit frame, garment, rig, 0, place, place.spot)
  (frame, rig)
}

// The shapes that a garment can have on the usual ropes. In 14 ticks, the breeze turns about.
fn usual_shapes(garment: Garment) -> List<viewer.Shape> {
  rigging.usual.loops_of(garment.owner).flat_map(loop_id => {
    List.filled_by(49, spot => {
      var frame = Canvas(layout.width, layout.height)
      place = Place { strand: :upper, spot }
      garments.paint(edit frame, garment, rigging.usual, loop_id, place, 14 * spot)
      viewer.shape_of(frame, garment)
    })
  })
}

test "on any rope, a garment hangs clear of the walls, in as good a shape as on the usual ones" {
  set_time_limit(120s)
  garment = each(Garment.all)
  usual = usual_shapes(garment)
  least_area = usual.map(shape => shape.area).min() else panic("everyone is on a usual loop")
  most_spread = usual.max_by(shape => shape.spread)?.spread else panic("so is the owner")
  for west in Resident.all.filter(who => who.house is :west) {
    for east in Resident.all.filter(who => who.house is :east) {
      // Later loops raise the first one's pulley, at one end or the other.
      at_west: List<Resident> = [west, Resident.all[(Int(east) + 2) % 12]]
      at_east: List<Resident> = [Resident.all[(Int(west) + 2) % 12], east]
      for (later, place) in [
        (List<List<Resident>>(), Place { strand: :upper, spot: 8 }),
        (List.filled(2, at_west), Place { strand: :upper, spot: 0 }),
        (List.filled(2, at_west), Place { strand: :lower, spot: 16 }),
        (List.filled(2, at_east), Place { strand: :lower, spot: 0 }),
        (List.filled(2, at_east), Place { strand: :upper, spot: 16 }),
      ] {
        (frame, rig) = hung_alone([[west, east]] + later, garment, place)
        shape = viewer.shape_of(frame, garment)
        expect 10 * shape.area >= 9 * least_area and shape.spread <= 1.1 * most_spread
        expect viewer.is_hung_at(frame, garment, viewer.rope_at(0, place, rig))
        expect not viewer.has_paint_on_walls(frame)
      }
    }
  }
}

// Each digest is of a garment painted at every place on its owner's usual loops. It pins down the
// garment's cut, colors and slant there, and that none of those ropes puts it on a hanger.
test "on the usual ropes, every garment matches its digest" {
  (garment, digest) = each(
    (Garment.sheet, "306943018cf51c62"),
    (:underpants, "430b5889ff94bce7"),
    (:socks, "a8320e48b72c19cc"),
    (:shirt, "6e328b604c51b59f"),
    (:dress, "8d66c5f7dd675482"),
  )

  var frame = Canvas(layout.width, layout.height)
  for loop_id in rigging.usual.loops_of(garment.owner) {
    for peg in 0..98 {
      garments.paint(edit frame, garment, rigging.usual, loop_id, after_hauls(peg, 0), peg)
    }
  }

  expect codec.hex(sha256.sha256(frame.ppm())[..8]) == digest
}
