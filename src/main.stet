// Love Notes and Laundry: neighbors send each other tiles on shared pulley lines.
import ./summer { Summer }

fn main() -> u8 {
  var season = Summer(1)
  for _ in 0..60 * summer.ticks_per_day {
    for delivery in season.step() {
      if delivery.is_new_love {
        Console.print("{delivery.receiver.title} falls for {delivery.supposed.title}.")
      }
    }
  }

  0
}
