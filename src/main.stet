// Love Notes and Laundry: neighbors send each other tiles on shared pulley lines.
import cli
import io
import system
import ./courtyard
import ./film { Count, Film, Schedule }
import ./film_folder { FilmFolder }
import ./gossip { Gossip }
import ./heart
import ./picture
import ./plans { Plan }
import ./summer

// Every note is sent by one function and delivered by another, so their claims cover them all.
claim never uses courtyard.Courtyard.send except [summer.Summer.consider_writing]
claim never uses heart.Heart.replied except [summer.Summer.consider_writing]
claim never uses courtyard.Courtyard.receive except [summer.Summer.deliver]
claim never uses heart.Heart.receive except [summer.Summer.deliver]

// Frames are only saved and removed through an open folder, as its path may later lead elsewhere.
claim never uses files except [
  files.read,
  io.Folder.open_or_create,
  io.Folder.lock,
  io.Folder.save,
  io.Folder.remove,
  FilmFolder.check_writable,
]

// Simulates a summer of love notes in a mosaic courtyard, saves it as PPM frames, and prints the
// gossip.
data Options {
  out: cli.File?,       // the folder for the frames (default: frames)
  seed: Int = 1,        // each seed tells a different story
  days: Count = 60,     // how long the summer lasts
  from_day: Count = 1,  // the day of the first frame
  frames: Count = 31,   // how many frames to save, evenly spaced, at 4 MB each
  plan: cli.File?,      // a file that rigs the loops, casts the neighbors and counts the pigeons
  show_plan: Bool,      // just print the whole plan in force
} where from_day <= days, "--from-day is after the last day"

Options is cli.Cli { out as "-o --out FOLDER", plan as "--plan FILE" }

// Bytes that aren't UTF-8 do no harm in a comment, and anywhere else they make a bad line.
fn read_plan(file: cli.File?) -> Plan {
  path = file?.path() else return Plan.usual()
  plans.parse(io.read(path).utf8_lossy())
}

fn make_film(options: Options, plan: Plan, folder: FilmFolder) {
  schedule = Schedule { days: options.days, from_day: options.from_day, frames: options.frames }
  var movie = Film(options.seed, schedule, plan), talk = Gossip(plan)
  for frame in 0..schedule.frames {
    movie.wind_to(frame, (day, delivery) => {
      if talk.hear(delivery) is some(news) { Console.print("Day {day}: {news}") }
    })

    caption = if frame == schedule.frames - 1 { talk.last_word() } else { talk.headline }
    ppm = picture.paint(movie.season, movie.progress(), "Day {movie.day()}", caption).ppm()
    folder.save(frame, ppm)
  }

  Console.print("\n{gossip.account(movie.season)}\n{talk.summary()}")
}

fn main() -> u8 {
  options = cli.read<Options>("laundry") catch e { return cli.report(e) }
  plan = read_plan(options.plan) catch e {
    return match e {
      plans.BadLine(bad) =>
        io.report(2, "laundry: line {bad.number}: {system.unquoted_line(bad.reason)}")
      io.Error(reason) => io.report(1, "laundry: {reason}")
    }
  }

  if options.show_plan {
    for statement in plan.statements() { Console.print(statement) }
    return 0
  }

  path: Path = options.out?.path() else "frames"
  film_folder.replace_film(path, options.frames, folder => {
    make_film(options, plan, folder)
  }) catch e {
    return io.report(1, "laundry: {e}")
  }

  0
}
