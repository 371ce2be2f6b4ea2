// Runs a summer, and stops it at even intervals to take frames.
import ./cast { Resident }
import ./plans { Plan }
import ./summer { Delivery, Summer, ticks_per_day }
import ./wall { Tile }

pub type Count = u32 where it >= 1

// The frames run from the morning of `from_day` to the end of the last day. Days count from 1.
pub data Schedule { days: Count, from_day: Count, frames: Count } where from_day <= days

pub fn Schedule.last_tick(self) -> Int { Int(@days) * ticks_per_day }

// Returns how many ticks have run when a frame is taken. A lone frame shows the end.
pub fn Schedule.tick_of(self, frame: Int) -> Int {
  require 0 <= frame < @frames
  claim 0 <= result <= @last_tick()
  claim (result == @last_tick()) == (frame == @frames - 1)
  claim if frame < @frames - 1 {
    result == (@from_day - 1) * 300 + (@days - @from_day + 1) * 300 * frame / (@frames - 1)
  } else {
    result == @days * 300
  }

  if frame == @frames - 1 { return @last_tick() }
  first = (Int(@from_day) - 1) * ticks_per_day
  first + ((@last_tick() - first).mul_div(frame, Int(@frames) - 1, :floor) else never)
}

pub type Film {
  pub readonly schedule: Schedule,
  pub readonly season: Summer,
  pub readonly keeper: Resident?,
}

pub fn Film.new(seed: Int, schedule: Schedule, plan: Plan) -> Film {
  claim identical(result.season, Summer(seed, plan)) and result.schedule == schedule
  claim result.keeper == plan.keeper

  Film { schedule, season: Summer(seed, plan), keeper: plan.keeper }
}

// Runs the summer up to a frame, and passes on each delivery with the day that it's made on.
pub fn Film.wind_to(edit self, frame: Int, observe: fn(Int, Delivery)) {
  claim every tile: Tile { @season.yard.copies(tile) == (old @season).yard.copies(tile) }
  claim @keeper == old @keeper

  // By the last frame, every tile is in a wall.
  claim if frame == @schedule.frames - 1 {
    every tile: Tile {
      @season.yard.walls.sum(wall => wall.copies(tile)) == (old @season).yard.copies(tile)
    }
  }

  // Taking a frame does nothing to the summer but let it run.
  claim if frame < @schedule.frames - 1 {
    identical(@season, after_ticks(old @season, @schedule.tick_of(frame) - (old @season).tick))
  } else {
    evening = after_ticks(old @season, @schedule.last_tick() - (old @season).tick)
    identical(@season, ended(evening, old @keeper))
  }

  until = @schedule.tick_of(frame)
  while @season.tick < until {
    invariant identical(@season, after_ticks(old @season, @season.tick - (old @season).tick))

    day = @day()
    for delivery in @season.step() { observe(day, delivery) }
  }

  if until == @schedule.last_tick() {
    for delivery in @season.end(@keeper) { observe(@schedule.days, delivery) }
  }
}

// A claim can't make a call that edits its argument, so these two make it on a copy.
fn stepped(take season: Summer) -> Summer {
  _ = season.step()
  season
}

fn ended(take season: Summer, keeper: Resident?) -> Summer {
  _ = season.end(keeper)
  season
}

spec fn after_ticks(season: Summer, ticks: Int) -> Summer {
  if ticks <= 0 { season } else { stepped(after_ticks(season, ticks - 1)) }
}

// Stopping for a frame on the way makes no difference.
pub proof fn stops_are_unseen(season: Summer, first: Int, second: Int) {
  require first >= 0, second >= 0
  claim identical(
    after_ticks(after_ticks(season, first), second),
    after_ticks(season, first + second),
  )

  if second > 0 { stops_are_unseen(season, first, second - 1) }
}

// A keeper makes no difference to the summer that a film starts with. So, by the claims of
// `wind_to`, they make none until it's ended.
pub proof fn keeper_is_unseen(seed: Int, schedule: Schedule, plain: Plan, nosy: Plan) {
  require plain.rig == nosy.rig, plain.roles == nosy.roles, plain.pigeons == nosy.pigeons
  claim if Film(seed, schedule, plain) returns one {
    if Film(seed, schedule, nosy) returns other { identical(one.season, other.season) }
  }
}

pub fn Film.day(self) -> Int { min(@season.tick / ticks_per_day + 1, Int(@schedule.days)) }

// From 0 on the first morning to 1 on the last evening.
pub fn Film.progress(self) -> F64 { F64(@season.tick) / F64(@schedule.last_tick()) }
