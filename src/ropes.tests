import ./plans
import ./samples { usual_loops }
import ./viewer

// Where a peg is after its loop has been hauled out, counted round from the first pulley.
fn after_hauls(peg: Int, hauls: Int) -> Place {
  around = (peg + hauls) % 98
  if around < 49 { return Place { strand: :upper, spot: around } }
  Place { strand: :lower, spot: 97 - around }
}

fn painted(yard: Courtyard, tick: Int) -> Canvas {
  var canvas = Canvas(layout.width, layout.height)
  paint(edit canvas, yard, tick)
  canvas
}

// The loops are hauled together, from different starts, so that one can't pass for another.
test "notes go all the way round every loop, out on the upper strand and back on the lower" {
  set_time_limit(120s)
  var yard = Courtyard(rigging.usual, 2)
  for at, rope in usual_loops {
    yard.send(Resident.all[at], 40, :milo, rope, 0)
    yard.send(Resident.all[at + 4], 40, :milo, rope, 60)
    for _ in 0..3 * at { yard.haul(rope, :out) }
  }

  for hauls in 0..98 {
    seen = viewer.tiles_in(painted(yard, hauls))
    expect seen.size == 8
    for at, rope in usual_loops {
      for (peg, home) in [(0, Resident.all[at]), (60, Resident.all[at + 4])] {
        middle = viewer.note_at(rope, after_hauls(peg, 3 * at + hauls))
        expect seen.any(tile => tile.is_at(middle) and viewer.palette.get(tile.color)?.home == home)
      }

      yard.haul(rope, :out)
    }
  }
}

test "the washing goes all the way round with its loop, and is never in two places" {
  set_time_limit(120s)
  var yard = Courtyard(rigging.usual, 2)
  rope = each(usual_loops)
  items = rigging.usual.washing.filter(item => item.on == rope)
  for hauls in 0..98 {
    frame = painted(yard, hauls)
    places = items.map(item => after_hauls(item.sunny_spot, hauls))
    seen = items.map(item => viewer.places_of(frame, item.garment, rope))

    // When two garments pass each other, one may be hidden.
    is_passing = places is [one, other] and (one.spot - other.spot).abs() <= 3
    expect seen.count(found => found.is_empty()) <= Int(is_passing)
    for at, found in seen {
      if found.is_empty() { continue }
      expect found.has(places[at])

      // Beside a pulley, the rope doubles back within a peg's length of itself.
      hook = viewer.rope_at(rope, places[at])
      expect found.all(place => (viewer.rope_at(rope, place) - hook).length() < 8.0)
    }

    yard.haul(rope, :out)
  }
}

test "both strands are painted, all the way along" {
  var frame = Canvas(layout.width, layout.height)
  rope = each(usual_loops)
  paint_loop(edit frame, rigging.usual, rope)
  for peg in 0..98 {
    expect viewer.color_at(frame, viewer.rope_at(rope, after_hauls(peg, 0))) != canvas.black
  }
}

test "any loop has a brass pulley at each of its balconies, and two strands between them" (
  seed: Int,
) {
  rig = samples.random_plan(seed).rig
  for rope, stops in rig.routes {
    var frame = Canvas(layout.width, layout.height)
    paint_loop(edit frame, rig, rope)
    for (x, y) in viewer.pulleys(rope, rig) { expect frame.pixel(x + 3, y) == 0xe0b04f }
    for strand in Strand.all {
      for spot in 0..=16 * (stops.size - 1) {
        expect viewer.color_at(frame, viewer.rope_at(rope, Place { strand, spot }, rig))
          != canvas.black
      }
    }
  }
}

fn painted_plan(text: Str) -> Canvas { painted(Courtyard(plans.parse(text).rig, 0), 0) }

test "the dress and the socks keep their shapes on steep ropes" {
  steep = painted_plan("loop Ada Milo Cleo\nwashing socks 8\nwashing dress 24")
  level = painted_plan("loop Cleo Dario\nwashing dress 8\nloop Lupe Milo\nwashing socks 8")
  garment = each(Garment.dress, :socks)
  expect viewer.shape_of(steep, garment).spread < 1.1 * viewer.shape_of(level, garment).spread
}
