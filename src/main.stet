// Love Notes and Laundry: neighbors send each other tiles on shared pulley lines.
import cli
import error
import io
import system
import ./courtyard
import ./film { Count, Film, Schedule }
import ./gossip { Gossip }
import ./heart
import ./picture
import ./plans { Plan }
import ./summer

// Every note is sent by one function and delivered by another, so their claims cover them all.
claim never uses courtyard.Courtyard.send except [summer.Summer.consider_writing]
claim never uses heart.Heart.replied except [summer.Summer.consider_writing]
claim never uses courtyard.Courtyard.receive except [summer.Summer.deliver]
claim never uses heart.Heart.receive except [summer.Summer.deliver]

// Frames are only saved and removed through an open folder, as its path may later lead elsewhere.
claim never uses files except [
  files.read,
  io.Folder.open_or_create,
  io.Folder.lock,
  io.Folder.save,
  io.Folder.remove,
  check_writable,
]

// Simulates a summer of love notes in a mosaic courtyard, saves it as PPM frames, and prints the
// gossip.
data Options {
  out: cli.File?,       // the folder for the frames (default: frames)
  seed: Int = 1,        // each seed tells a different story
  days: Count = 60,     // how long the summer lasts
  from_day: Count = 1,  // the day of the first frame
  frames: Count = 31,   // how many frames to save, evenly spaced, at 4 MB each
  plan: cli.File?,      // a file that rigs the loops, casts the neighbors and counts the pigeons
  show_plan: Bool,      // just print the whole plan in force
} where from_day <= days, "--from-day is after the last day"

Options is cli.Cli { out as "-o --out FOLDER", plan as "--plan FILE" }

// A frame that's left from another film would pass for one of this film's, if that one was longer,
// or if this one is cut short.
fn remove_earlier_film(folder: io.Folder, path: Path, schedule: Schedule) {
  names = folder.list_names().filter(name => film.frame_number(name) is not none)
  if names.first_where(name => schedule.is_stray_frame(name)) is some(stray) {
    fail error.other("{stray} is left from another film. Remove it, or choose another --out.")
  }

  // A removal wouldn't stop at a read-only frame, as a save does.
  for name in names { check_writable(folder, path, name) }

  // The last goes first, so that half a film never looks finished.
  for name in reverse names { folder.remove(name, durable: false) }
}

// An open folder follows no links, so a frame that's a link is tried by its path.
fn check_writable(folder: io.Folder, path: Path, name: Str) {
  _ = folder.open_to_write(name, create: false) catch io.Error { reason: :link, .. } {
    io.open_to_write("{path}/{name}", create: false)
  }
}

// Bytes that aren't UTF-8 do no harm in a comment, and anywhere else they make a bad line.
fn read_plan(file: cli.File?) -> Plan {
  path = file?.path() else return Plan.usual()
  plans.parse(io.read(path).utf8_lossy())
}

fn run(options: Options, plan: Plan) {
  path: Path = options.out?.path() else "frames"
  folder = io.Folder.open_or_create(path)
  make_film(options, plan, folder, path) catch io.Error(e) {
    if io.stat(path) is some(named) and folder.stat()?.is_same_file(named) == true { fail e }
    fail error.other(
      "{folder.name} was moved or removed during the run, so the film wasn't saved: {e}"
    )
  }
}

fn make_film(options: Options, plan: Plan, folder: io.Folder, path: Path) {
  schedule = Schedule { days: options.days, from_day: options.from_day, frames: options.frames }
  _lock = folder.lock()
  remove_earlier_film(folder, path, schedule)

  var movie = Film(options.seed, schedule, plan), talk = Gossip(plan)
  for frame in 0..schedule.frames {
    movie.wind_to(frame, (day, delivery) => {
      if talk.hear(delivery) is some(news) { Console.print("Day {day}: {news}") }
    })

    caption = if frame == schedule.frames - 1 { talk.last_word() } else { talk.headline }
    ppm = picture.paint(movie.season, movie.progress(), "Day {movie.day()}", caption).ppm()
    folder.save(schedule.file_name(frame), ppm, durable: false)
  }

  Console.print("\n{gossip.account(movie.season)}\n{talk.summary()}")
}

fn main() -> u8 {
  options = cli.read<Options>("laundry") catch e { return cli.report(e) }
  plan = read_plan(options.plan) catch e {
    return match e {
      plans.BadLine(bad) =>
        io.report(2, "laundry: line {bad.number}: {system.unquoted_line(bad.reason)}")
      io.Error(reason) => io.report(1, "laundry: {reason}")
    }
  }

  if options.show_plan {
    for statement in plan.statements() { Console.print(statement) }
    return 0
  }

  run(options, plan) catch e { return io.report(1, "laundry: {e}") }
  0
}
