// Love Notes and Laundry: neighbors send each other tiles on shared pulley lines.
import ./cast { Resident }
import ./wall { Wall }

fn main() -> u8 {
  for resident in Resident.all {
    Console.print("{resident.title} has {Wall(resident).count(_ => true)} tiles.")
  }

  0
}
