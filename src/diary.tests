// A summer run straight through, a day at a time, with no film. Films are compared with it.
import ./samples { usual_summer }
import ./summer { Delivery, Summer }

// `told` has each delivery so far, with the day that it was made on.
pub data Diary { season: Summer, told: List<(Int, Delivery)> }

// Stops after some ticks. If that's the end of the last day, the loops are cleared too.
pub fn diary_until(seed: Int, days: Int, ticks: Int) -> Diary {
  var diary = Diary { season: usual_summer(seed), told: [] }, left = ticks
  for day in 1..=days {
    for _ in 0..300 {
      if left == 0 { return diary }
      left -= 1
      for got in diary.season.step() { diary.told.push((day, got)) }
    }
  }

  for got in diary.season.end(keeper: none) { diary.told.push((days, got)) }
  diary
}
