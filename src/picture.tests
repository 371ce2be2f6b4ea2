import ./wall { Cell }

type Ticks = Int where 0 <= it <= 20 * summer.ticks_per_day

fn summer_after(seed: Int, ticks: Int) -> Summer {
  var season = Summer(seed)
  for _ in 0..ticks { _ = season.step() }
  season
}

// Looks at the middle of every slot, with the frame's measurements written out afresh.
fn expect_true_record(season: Summer, frame: Canvas) {
  for owner in Resident.all {
    for slot, held in season.yard.wall(owner).slots {
      Cell { column, row } = wall.cells[slot]
      x = if owner.house is :west { 22 + 10 * column } else { 1256 - 10 * column }
      seen = frame.pixel(x, 108 + 132 * owner.storey + 10 * row)
      expect seen == (held.map(tile => houses.glaze(tile)) else 0xe0d2b5)
    }
  }
}

test "the last frame shows all 3,840 tiles, each in its place" {
  var season = summer_after(each(1..=3), each(1, 7, 60) * summer.ticks_per_day)
  _ = season.end()
  expect season.yard.walls.sum(wall => wall.count(_ => true)) == 3840
  expect_true_record(season, paint(season, 1.0, "Day 60", "The end."))
}

test "nothing ever hides a wall's tiles" (seed: Int, ticks: Ticks) {
  set_time_limit(120s)
  season = summer_after(seed, ticks)
  expect_true_record(season, paint(season, 0.5, "", ""))
}

test "a tile's color says whose it was" {
  var homes = Map<canvas.Color, Resident>()
  for home in Resident.all {
    for tile in wall.Wall(home).slots.filter_map(held => held) {
      expect homes.get_or_insert(houses.glaze(tile), home) == home
    }
  }
}
