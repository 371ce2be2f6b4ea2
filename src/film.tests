import ./diary { diary_until }
import ./samples

type Few = u32 where 1 <= it <= 700

fn ticks(schedule: Schedule) -> List<Int> {
  List.filled_by(schedule.frames, frame => schedule.tick_of(frame))
}

expect ticks(Schedule { days: 2, from_day: 1, frames: 4 }) == [0, 200, 400, 600]
expect ticks(Schedule { days: 2, from_day: 2, frames: 3 }) == [300, 450, 600]
expect ticks(Schedule { days: 2, from_day: 1, frames: 1 }) == [600]

fn story(seed: Int, frames: Count) -> List<(Int, Delivery)> {
  var film = Film(seed, Schedule { days: 2, from_day: 1, frames }, Plan.usual())
  var told = List<(Int, Delivery)>()
  for frame in 0..frames {
    film.wind_to(frame, (day, delivery) => told.push((day, delivery)))
  }

  told
}

test "a seed tells the same story, however many frames are taken" (seed: Int, frames: Few) {
  expect story(seed, frames) == story(seed, 1)
}

expect story(1, 1) != story(2, 1)

type Days = u32 where 1 <= it <= 6
type Handful = u32 where 1 <= it <= 7

test "each frame stops the same summer, and each delivery has the day that it was made on" (
  seed: Int,
  from_day: Days,
  days_shown: Days,
  frames: Handful,
) {
  days = from_day + days_shown - 1
  var film = Film(seed, Schedule { days, from_day, frames }, Plan.usual())
  var told = List<(Int, Delivery)>()
  for frame in 0..frames {
    film.wind_to(frame, (day, delivery) => told.push((day, delivery)))

    ticks_shown = Int(days_shown) * 300
    into = if frames == 1 { ticks_shown } else { ticks_shown * frame / (frames - 1) }
    plain = diary_until(seed, days, (from_day - 1) * 300 + into)
    expect told == plain.told
    expect film.season.yard == plain.season.yard and film.season.hearts == plain.season.hearts
    expect film.day() == if frame == frames - 1 { days } else { from_day + into / 300 }
  }
}

test "a keeper changes nothing until the last evening" (seed: Int, keeper: Resident, days: Days) {
  plan = samples.random_plan(seed)
  kept = plans.parse("leftovers {keeper.title}\n{plan.statements().join("\n")}")
  schedule = Schedule { days, from_day: days, frames: 301 }  // One for each tick of the last day.
  var plain = Film(seed, schedule, plan), nosy = Film(seed, schedule, kept)
  var plain_told = List<(Int, Delivery)>(), nosy_told = List<(Int, Delivery)>()
  for frame in 0..300 {
    plain.wind_to(frame, (day, delivery) => plain_told.push((day, delivery)))
    nosy.wind_to(frame, (day, delivery) => nosy_told.push((day, delivery)))
    expect nosy.season.yard == plain.season.yard and nosy.season.hearts == plain.season.hearts
  }

  expect nosy_told == plain_told
}
