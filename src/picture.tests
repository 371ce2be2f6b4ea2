import codec
import sha256
import ./canvas { Point }
import ./loops
import ./plans
import ./samples { usual_loops, usual_summer }
import ./viewer { Hue, Sighting }
import ./wall { Tile }
import ./pigeon

type Ticks = Int where 0 <= it <= 20 * summer.ticks_per_day

fn summer_after(seed: Int, ticks: Int, plan: plans.Plan = plans.Plan.usual()) -> Summer {
  var season = Summer(seed, plan)
  for _ in 0..ticks { _ = season.step() }
  season
}

// Looks at the middle of every slot.
fn expect_true_record(season: Summer, frame: Canvas) {
  for owner in Resident.all {
    for slot, held in season.yard.wall(owner).slots {
      (x, y) = viewer.cell_at(owner, wall.cells[slot])
      expect frame.pixel(x, y) == (held.map(tile => houses.glaze(tile)) else 0xe0d2b5)
    }
  }
}

fn pegged_notes(season: Summer) -> List<(Point, Tile)> {
  var notes = List<(Point, Tile)>()
  for loop_id in 0..season.yard.loops.size {
    for peg, load in season.yard.loop(loop_id).pegs {
      :note(note) = load else continue
      notes.push(
        (viewer.note_at(loop_id, season.yard.loop(loop_id).place(peg), season.yard.rig), note.tile)
      )
    }
  }

  notes
}

fn cross_off(edit seen: List<Sighting>, tile: Tile, is_there: fn(Sighting) -> Bool) -> Bool {
  at = seen.find_where(one => one.color == houses.glaze(tile) and is_there(one)) else return false
  _ = seen.remove(at)
  true
}

// Matches the tiles in a frame with the courtyard's, one for one. A tile that's out of its wall may
// be missing, but only if a pigeon or another note is close enough to be in front of it.
fn expect_every_tile_once(season: Summer, frame: Canvas) {
  expect_true_record(season, frame)
  seen = viewer.tiles_in(frame)
  var loose = seen.filter(one => 338 <= one.x < 942 or one.y < 104)
  expect seen.size - loose.size == season.yard.walls.sum(wall => wall.count(_ => true))

  necks = viewer.pigeon_necks(frame)
  notes = pegged_notes(season)
  for (at, tile) in notes {
    expect cross_off(edit loose, tile, one => one.is_at(at))
      or necks.any(neck => (neck - at).length() < 32.0)
      or notes.count(((other, _)) => (other - at).length() < 18.0) > 1
  }

  are_pigeons_together = necks.all(neck => (neck - necks[0]).length() < 48.0)
  var hidden = 0
  for held in season.yard.beaks {
    note = held else continue
    if not cross_off(edit loose, note.tile, one => one.is_in_beak(necks)) { hidden += 1 }
  }

  expect not necks.is_empty() and hidden <= Int(are_pigeons_together)
  expect loose == []
}

fn colors_in(frame: Canvas) -> List<canvas.Color> {
  viewer.tiles_in(frame).map(one => one.color).sorted()
}

test "the last frame shows all 3,840 tiles, each in its place" {
  var season = summer_after(each(1..=3), each(1, 7, 60) * summer.ticks_per_day)
  _ = season.end(keeper: none)
  expect season.yard.walls.sum(wall => wall.count(_ => true)) == 3840
  frame = paint(season, 1.0, "Day 60", "The end.")
  expect_true_record(season, frame)
  expect viewer.tiles_in(frame).size == 3840
}

test "a frame has each tile once, in its wall, on its peg or in its beak" (
  seed: Int,
  ticks: Ticks,
  awaits_theft: Bool,
) {
  set_time_limit(120s)
  var season = summer_after(seed, ticks)
  while awaits_theft and season.yard.beaks.all(held => held is none) { _ = season.step() }
  expect_every_tile_once(season, paint(season, 0.5, "", ""))
}

test "a tile can be followed from its peg to a pigeon's beak, and on to a wall" {
  set_time_limit(120s)
  bird = each(0, 1)
  var scout = summer_after(1, 30 * summer.ticks_per_day)
  while scout.yard.beaks[bird] is none { _ = scout.step() }

  var season = summer_after(1, scout.tick - 4)
  for since_theft in -4..=pigeon.flight_ticks {
    expect (season.yard.beaks[bird] is not none) == (0 <= since_theft < pigeon.flight_ticks)
    expect_every_tile_once(season, paint(season, 0.5, "", ""))
    _ = season.step()
  }
}

// This asks nothing of the courtyard but to pick the moment.
test "in mid-summer, with tiles on pegs and in both beaks, a frame has the tiles of the first" {
  var season = summer_after(1, 30 * summer.ticks_per_day)
  while season.yard.beaks.any(held => held is none) { _ = season.step() }
  for _ in 0..4 { _ = season.step() }
  expect pegged_notes(season).size >= 5 and season.yard.beaks.all(held => held is not none)

  colors = colors_in(paint(season, 0.5, "", ""))
  expect colors.size == 3840
  expect colors == colors_in(paint(usual_summer(1), 0.0, "", ""))
}

test "a tile is a shade of its first owner's color, or of their pink" {
  home = each(Resident.all)
  for tile in wall.Wall(home).slots.filter_map(held => held) {
    expect viewer.palette.get(houses.glaze(tile)) == Hue { home, is_pink: tile.is_pink() }
  }
}

test "a tile's color says whose it was" {
  var homes = Map<canvas.Color, Resident>()
  for home in Resident.all {
    for tile in wall.Wall(home).slots.filter_map(held => held) {
      expect homes.get_or_insert(houses.glaze(tile), home) == home
    }
  }
}

test "each balcony and its curtains keep their owner's color, whatever becomes of the wall" {
  var season = summer_after(1, 60 * summer.ticks_per_day)
  _ = season.end(keeper: none)
  frame = paint(season, 1.0, "", "")
  for owner in Resident.all {
    for (inward, down) in [(350, 117), (156, 40)] {
      x = if owner.house is :west { inward } else { 1279 - inward }
      expect frame.pixel(x, 104 + 132 * owner.storey + down) == owner.color
    }
  }
}

test "the date and the caption are lettered along the bottom" {
  frame = paint(usual_summer(1), 0.0, "Day 7", "Ada loves Bruno.")
  var band = Canvas(1280, 33)
  band.rect(0, 0, 1280, 33, 0x33262b)
  lettering.write(edit band, 14, 10, "Day 7", 0xffa6c9)
  lettering.write(edit band, 94, 10, "Ada loves Bruno.", 0xfff4e0)
  for y in 0..33 {
    for x in 0..1280 { expect frame.pixel(x, 991 + y) == band.pixel(x, y) }
  }
}

// Blacks out both strands of the usual loops, and returns a digest of the rest.
fn digest_without_ropes(take frame: Canvas) -> Text {
  for loop_id in usual_loops {
    for strand in loops.Strand.all {
      path = List.filled_by(49, spot => viewer.rope_at(loop_id, loops.Place { strand, spot }))
      for spot in 1..49 { frame.stroke(path[spot - 1], path[spot], 3.5, canvas.black) }
    }
  }

  codec.hex(sha256.sha256(frame.ppm())[..8])
}

// The digests pin down every pixel away from the ropes, on the first morning, in mid-summer and at
// the end. They're the only check on the scenery and the faces.
test "apart from their ropes, three frames of the usual summer match their digests" {
  var season = summer_after(1, 9008)
  frames = [paint(usual_summer(1), 0.0, "", ""), paint(season, 0.5, "", "")]
  _ = season.end(keeper: none)
  expect (frames[..] + [paint(season, 1.0, "", "")]).map(frame => digest_without_ropes(frame))
    == ["632b04457020d20e", "be8209fb2f4ec75b", "46ad901ca3e039d2"]
}

test "every span of a loop has that loop's own color" {
  plan = plans.parse(each("", samples.crowded))
  frame = paint(Summer(1, plan), 0.0, "", "")
  for loop_id, stops in plan.rig.loops {
    seen = viewer.find_color(frame, viewer.dyes[loop_id])
    for span in 0..stops.size - 1 {
      places = List.filled_by(16, at => loops.Place { strand: :upper, spot: 16 * span + at })
      expect places.count(
        place => seen.any(at => (at - viewer.rope_at(loop_id, place, plan.rig)).length() < 12.0)
      ) >= 6
    }
  }
}

test "a rope's color is unlike any other's, and much darker than the sky from morning to dusk" {
  progress = each(0.0, 0.8, 1.0)
  var sky = Canvas(width, height)
  paint_sky(edit sky, progress, progress.powi(4))
  for at, dye in viewer.dyes {
    expect viewer.dyes[..at].all(other => viewer.difference(dye, other) >= 100)
    for y in 104..896 {
      expect viewer.brightness(sky.pixel(450, y)) - viewer.brightness(dye) >= 60
    }
  }
}

test "a loop that isn't rigged isn't painted" {
  frame = paint(Summer(1, plans.parse("loop Cleo Dario")), 0.0, "", "")
  expect viewer.find_color(frame, viewer.dyes[0]).all(at => 295.0 <= at.y <= 327.0)
  expect viewer.dyes[1..].all(dye => viewer.find_color(frame, dye).is_empty())
}

test "a plan's first and last frames show its washing in the sun, and its sweethearts" {
  plan = plans.parse(samples.crowded)
  days = each(0, 3, 30)
  var season = summer_after(1, days * summer.ticks_per_day, plan)
  if days > 0 { _ = season.end(keeper: none) }
  frame = paint(season, 0.5, "", "")
  seen = plan.rig.washing.filter(item => {
    hooks = loops.Strand.all.map(
      strand => viewer.rope_at(item.on, loops.Place { strand, spot: item.sunny_spot }, plan.rig)
    )
    hooks.any(hook => viewer.is_hung_at(frame, item.garment, hook))
  })

  expect seen == plan.rig.washing
  for who in Resident.all {
    expect viewer.sweetheart_of(frame, who)
      == if days == 0 { plan.role(who).sweetheart } else { season.heart(who).sweetheart }
  }
}

test "each pigeon starts and ends in its own place on a roof" {
  count = each(0..=6)
  ticks = each(0, 4000)
  var season = summer_after(1, ticks, plans.parse("pigeons {count}"))
  if ticks > 0 { _ = season.end(keeper: none) }
  var perched = List<Point>()
  for neck in viewer.pigeon_necks(paint(season, 0.5, "", "")) {
    if perched.all(bird => (bird - neck).length() > 40.0) { perched.push(neck) }
  }

  expect perched.size == count
  expect perched.all(bird => 30.0 < bird.y < 50.0 and 120.0 < min(bird.x, 1280.0 - bird.x) < 330.0)
}

test "whatever the plan, no wall is hidden, and the last frame shows all 3,840 tiles" (
  seed: Int,
  ticks: Ticks,
) {
  set_time_limit(120s)
  var season = summer_after(seed, ticks, samples.random_plan(seed))
  expect_true_record(season, paint(season, 0.5, "", ""))
  _ = season.end(keeper: none)
  frame = paint(season, 1.0, "", "")
  expect_true_record(season, frame)
  expect viewer.tiles_in(frame).size == 3840
}

test "on crowded loops too, a frame has each tile once" {
  plan = plans.parse(samples.crowded.replace("pigeons 6", "pigeons 2"))
  season = summer_after(1, each(1..=6) * 1000, plan)
  expect_every_tile_once(season, paint(season, 0.5, "", ""))
}

test "no pigeon crosses a wall on its way to or from the back of a roof" {
  var season = Summer(1, plans.parse(samples.crowded)), trails = Canvas(width, height)
  for _ in 0..20 * summer.ticks_per_day {
    _ = season.step()
    for bird in 0..6 { birds.paint_pigeon(edit trails, season, bird) }
  }

  for y in 104..884 {
    for x in 18..338 {
      expect trails.pixel(x, y) == 0 and trails.pixel(1279 - x, y) == 0
    }
  }
}

test "wherever the underpants are hung, they hide nobody's sweetheart" {
  spot = each(0..=16)
  more_loops = "loop Uncle Bruno\n".repeat(each(0, 2))
  plan = plans.parse("loop Uncle Bruno\nwashing underpants {spot}\n{more_loops}Uncle flirt Nonna")
  frame = paint(Summer(1, plan), 0.0, "", "")
  for who in Resident.all {
    expect viewer.sweetheart_of(frame, who) == plan.role(who).sweetheart
  }
}
