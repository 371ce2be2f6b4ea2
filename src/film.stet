// Runs a summer, and stops it at even intervals to take frames.
import ./summer { Delivery, Summer, ticks_per_day }

pub type Count = u32 where it >= 1

// The frames run from the morning of `from_day` to the end of the last day. Days count from 1.
pub data Schedule { days: Count, from_day: Count, frames: Count } where from_day <= days

pub fn Schedule.last_tick(self) -> Int { Int(@days) * ticks_per_day }

// Returns how many ticks have run when a frame is taken. A lone frame shows the end.
pub fn Schedule.tick_of(self, frame: Int) -> Int {
  require 0 <= frame < @frames
  claim 0 <= result <= @last_tick()
  claim (result == @last_tick()) == (frame == @frames - 1)

  if frame == @frames - 1 { return @last_tick() }
  first = (Int(@from_day) - 1) * ticks_per_day
  first + ((@last_tick() - first).mul_div(frame, Int(@frames) - 1, :floor) else never)
}

pub type Film { pub readonly schedule: Schedule, pub readonly season: Summer }

pub fn Film.new(seed: Int, schedule: Schedule) -> Film { Film { schedule, season: Summer(seed) } }

// Runs the summer up to a frame, and passes on each delivery with the day that it's made on.
pub fn Film.wind_to(edit self, frame: Int, observe: fn(Int, Delivery)) {
  until = @schedule.tick_of(frame)
  while @season.tick < until {
    day = @day()
    for delivery in @season.step() { observe(day, delivery) }
  }

  if until == @schedule.last_tick() {
    for delivery in @season.end() { observe(@schedule.days, delivery) }
  }
}

pub fn Film.day(self) -> Int { min(@season.tick / ticks_per_day + 1, Int(@schedule.days)) }

// From 0 on the first morning to 1 on the last evening.
pub fn Film.progress(self) -> F64 { F64(@season.tick) / F64(@schedule.last_tick()) }

// The names have as many digits as the last one needs, so that they sort in order.
pub fn Schedule.file_name(self, frame: Int) -> Text {
  digits = max("{@frames - 1}".size, 4)
  "frame-{frame.zero_pad(digits)}.ppm"
}

// Says whether a file looks like a frame, but isn't one that this schedule would replace.
pub fn Schedule.is_stray_frame(self, name: Str) -> Bool {
  frame = name.strip_prefix("frame-")?.strip_suffix(".ppm")?.parse_digits(10) else return false
  frame >= @frames or name != @file_name(frame)
}
