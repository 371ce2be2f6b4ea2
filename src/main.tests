// These tests run the real main on a simulated machine.
import file_details
import sim
import server/scenarios {
  CommandResult, check_concurrent, main_host, read_file, read_file_bytes, run_command,
  start_command, write_file,
}
import ./canvas { Canvas }
import ./cast { Resident }
import ./diary { diary_until }
import ./viewer { Hue }

pub fn with_tool(scene: fn()) {
  scenarios.run(main, autostart: false, files: [("a-file", "")], scene)
}

test "it saves numbered PPM frames, in ./frames unless it's told otherwise" with scenarios {
  with_tool(() => {
    expect run_command("--days 1 --frames 2").exit_code == 0
    expect run_command("--days 1 --frames 1 --out a/b").exit_code == 0
    first = read_file_bytes("frames/frame-0000.ppm") else panic("there's no first frame")
    expect first.starts_with("P6\n1280 1024\n255\n") and first.size == 17 + 1280 * 1024 * 3
    last = read_file_bytes("frames/frame-0001.ppm")
    expect last != first and last == read_file_bytes("a/b/frame-0000.ppm")
    expect read_file_bytes("frames/frame-0002.ppm") is none
  })
}

test "it prints the gossip, and then an account of the walls" with scenarios {
  with_tool(() => {
    printed = run_command("--days 15 --frames 1").stdout
    (news, some(account)) = printed.cut_text("\n\n") else panic("there's no account")
    expect news.lines().all(line => line.starts_with("Day ")) and news.contains(" falls for ")
    expect account.starts_with("Wall of") and account.ends_with(" by pigeon.\n")
  })
}

fn saved_frame(frame: Int) -> Canvas {
  viewer.from_ppm(read_file_bytes("frames/frame-{frame.zero_pad(4)}.ppm") else panic("no frame"))
}

// Writes a wall's row of the account, from the picture alone.
fn row_seen(frame: Canvas, owner: Resident) -> Text {
  hues = viewer.hues_in_wall(frame, owner)
  counts = Resident.all.map(home => hues.count(hue => hue == Hue { home, is_pink: false }))
    + [hues.count(hue => hue.is_pink)]

  "{owner.title} {viewer.sweetheart_of(frame, owner)?.title else "-"} "
    + counts.map(count => if count == 0 { "." } else { "{count}" }).join(" ")
}

test "the account says what the last frame shows" with scenarios {
  arguments = each("--days 1", "--seed 2 --days 12", "--seed 3", "--seed -4 --days 400")
  with_tool(() => {
    printed = run_command("{arguments} --frames 2").stdout
    rows = printed.lines().last_items(15)[..13].map(row => row.words().list().join(" "))
    last = saved_frame(1)
    expect rows[0]
      == "Wall of Loves Ada Bruno Cleo Dario Elio Fede Nonna Gilda Uncle Ines Lupe Milo Pink"
    expect rows[1..] == Resident.all.map(owner => row_seen(last, owner))
    expect Resident.all.sum(owner => viewer.hues_in_wall(last, owner).size) == 3840
  })
}

test "each piece of gossip has its own day, and the totals count every delivery" with scenarios {
  seed = each(1, 7)
  told = diary_until(seed, 30, 30 * 300).told
  var talk = Gossip(), news = List<Text>()
  for (day, got) in told {
    if talk.hear(got) is some(sentence) { news.push("Day {day}: {sentence}") }
  }

  all = told.map(((_, got)) => got)
  totals = "{all.size.with_commas()} delivered, "
    + "{all.count(got => got.receiver != got.note.to)} to the wrong balcony, "
    + "{all.count(got => got.supposed != got.note.from)} put down to the wrong sender, "
    + "{all.count(got => got.by_pigeon)} by pigeon."

  schedule = each("--frames 1", "--frames 3 --from-day 29")
  with_tool(() => {
    lines = run_command("--seed {seed} --days 30 {schedule}").stdout.lines().map(line => "{line}")
    expect news.size >= 5 and lines[..lines.size - 16] == news
    expect lines.last() == totals
  })
}

test "each saved frame shows its own moment, under the date and the latest gossip" with scenarios {
  with_tool(() => {
    expect run_command("--seed 2 --days 14 --from-day 12 --frames 3").exit_code == 0
    for frame, (ticks, date) in [(3300, "Day 12"), (3750, "Day 13"), (4200, "Day 14")] {
      plain = diary_until(2, 14, ticks)
      var talk = Gossip()
      latest = plain.told.filter_map(((_, got)) => talk.hear(got)).last() else panic("no gossip")
      caption = if frame == 2 { talk.last_word() } else { latest }
      is_same =
        saved_frame(frame) == picture.paint(plain.season, F64(ticks) / 4200.0, date, caption)
      expect is_same  // Two frames are too large to print.
    }
  })
}

test "it refuses a schedule that makes no sense" with scenarios {
  arguments = each("--days 0", "--frames 0", "--from-day 0", "--from-day 61", "--days 4294967296")
  with_tool(() => {
    result = run_command(arguments)
    expect result.exit_code == 2 and result.stdout == ""
    expect result.stderr.contains(arguments.cut(' ').0)
  })
}

test "it says so if it can't save" with scenarios {
  with_tool(() => {
    expect run_command("--out a-file")
      == CommandResult { exit_code: 1, stderr: "laundry: \"a-file\": it isn't a folder\n" }
  })
}

test "it replaces an earlier film, but won't leave the end of a longer one behind" with scenarios {
  with_tool(() => {
    expect run_command("--days 1 --frames 2").exit_code == 0
    expect run_command("--days 2 --frames 2").exit_code == 0
    first = read_file_bytes("frames/frame-0000.ppm")
    expect run_command("--days 1 --frames 1") == CommandResult {
      exit_code: 1,
      stderr: "laundry: \"frame-0001.ppm\" is left from another film. Remove it, or choose another --out.\n",
    }

    expect read_file_bytes("frames/frame-0000.ppm") == first
  })
}

test "it removes nothing but frames" with scenarios {
  others = ["notes.txt", "frame-0000.png", "frame-0000.ppm.bak", "frame-x.ppm", "a/frame-0000.ppm"]
  with_tool(() => {
    for name in others[..] + ["frame-0000.ppm"] { write_file("frames/{name}", "mine") }
    expect run_command("--days 1 --frames 1").exit_code == 0
    for name in others { expect read_file("frames/{name}") == "mine" }
  })
}

test "it leaves an earlier film alone if one of its frames is read-only" with scenarios {
  with_tool(() => {
    for frame in 0..3 {
      write_file("frames/frame-{frame.zero_pad(4)}.ppm", "earlier {frame}")
    }

    earlier = frames_in("frames")
    main_host().edit_disk(disk => {
      with Fs, Disk, FileInfo, FileControl = edit disk {
        file_details.chmod("frames/frame-0001.ppm", 0o444) catch e { panic("{e}") }
      }
    })

    expect run_command("--days 1 --frames 3") == CommandResult {
      exit_code: 1,
      stderr: "laundry: \"frames/frame-0001.ppm\": access is denied\n",
    }

    expect frames_in("frames") == earlier
  })
}

test "a film that's cut short doesn't end with the last frame of an earlier one" with scenarios {
  with_tool(() => {
    expect run_command("--days 1 --frames 3").exit_code == 0
    tool = start_command("--seed 7 --days 20 --frames 3")
    tool.close_output()  // As `| head` does.
    expect tool.wait_for_exit(10s) == 141
    has_last_frame = read_file_bytes("frames/frame-0002.ppm") is not none
    expect not has_last_frame
  })
}

pub fn frames_in(folder: Str) -> List<List<u8>?> {
  List.filled_by(3, frame => read_file_bytes("{folder}/frame-{frame.zero_pad(4)}.ppm"))
}

// Says whether the frames are the film's first few, in order, and then no more.
fn is_start_of(film: [List<u8>?], frames: [List<u8>?]) -> Bool {
  count = frames.count(frame => frame is not none)
  frames[..count] == film[..count]
}

// Frames aren't synced, so nothing is promised of them after a power cut.
test "however a run is stopped, the folder has the start of one film, and no more" with scenarios {
  set_time_limit(120s)
  with_tool(() => {
    expect run_command("--days 1 --frames 3 --out new").exit_code == 0
    for frame in 0..3 {
      write_file("frames/frame-{frame.zero_pad(4)}.ppm", "earlier {frame}")
    }

    (earlier, new) = (frames_in("frames"), frames_in("new"))

    result = simulate(except: [:power_loss], () => run_command("--days 1 --frames 3"))
    left = frames_in("frames")
    is_one_film = is_start_of(earlier, left) or is_start_of(new, left)
    is_whole = left == new
    expect is_one_film
    expect is_whole or result.exit_code != 0
  })
}

test "two runs that share a folder leave one of their films, whole" with scenarios {
  set_time_limit(120s)
  with_tool(() => check_concurrent("--days 1 --frames 2", "--days 2 --from-day 2 --frames 2"))
}

pub const usual_plan = """
  loop Ada Bruno Cleo Dario
  washing dress 26
  loop Dario Elio Fede Nonna
  washing sheet 42
  washing shirt 5
  loop Nonna Gilda Uncle Ines
  washing sheet 11
  washing underpants 39
  loop Lupe Milo Uncle Dario
  washing socks 10
  Ada faithful Bruno
  Bruno faithful Ada
  Cleo dreamer
  Dario flirt
  Elio sleuth
  Fede dreamer
  Gilda dreamer
  Uncle dreamer
  Ines sleuth
  Lupe faithful Milo
  Milo faithful Lupe
  pigeons 2

  """

pub fn run_plan(plan: [u8], arguments: Str) -> CommandResult {
  write_file("yard.txt", plan)
  run_command("--plan yard.txt {arguments}")
}

fn has_folder(path: Path) -> Bool {
  var is_there = false
  main_host().edit_disk(disk => {
    with Fs, Disk, FileInfo, FileControl = edit disk {
      is_there = io.exists(path) catch e { panic("{e}") }
    }
  })

  is_there
}

test "it shows the whole plan in force, and makes no frames" with scenarios {
  plan = "# Uncle gets ideas\npigeons 0\nUncle  flirt Nonna\n\nloop Uncle Gilda Nonna\n  washing underpants 32\n"
    + "Ada dreamer\nwashing sheet 0\nloop Milo\tCleo\nCleo faithful Milo"
  shown = """
    loop Uncle Gilda Nonna
    washing underpants 32
    washing sheet 0
    loop Milo Cleo
    Ada dreamer
    Bruno faithful Ada
    Cleo faithful Milo
    Dario flirt
    Elio sleuth
    Fede dreamer
    Gilda dreamer
    Uncle flirt Nonna
    Ines sleuth
    Lupe faithful Milo
    Milo faithful Lupe
    pigeons 0

    """

  with_tool(() => {
    expect run_command("--show-plan") == CommandResult { stdout: usual_plan }
    expect run_plan(plan, "--show-plan") == CommandResult { stdout: shown }
    expect not has_folder("frames")

    story = run_plan(plan, "--frames 1")
    expect story.exit_code == 0 and has_folder("frames")
    expect run_plan(shown, "--frames 1") == story
  })
}

test "it shows who keeps the leftovers last" with scenarios {
  plan = "# Milo takes in the washing\nleftovers  Milo\nloop Lupe Milo Uncle\nwashing socks 10\npigeons 1\n"
  shown = """
    loop Lupe Milo Uncle
    washing socks 10
    Ada faithful Bruno
    Bruno faithful Ada
    Cleo dreamer
    Dario flirt
    Elio sleuth
    Fede dreamer
    Gilda dreamer
    Uncle dreamer
    Ines sleuth
    Lupe faithful Milo
    Milo faithful Lupe
    pigeons 1
    leftovers Milo

    """

  with_tool(() => {
    expect run_plan(plan, "--show-plan") == CommandResult { stdout: shown }
  })
}

test "a mistake in a plan is reported by its line, and nothing is made or removed" with scenarios {
  (plan, complaint) = each(
    (
      "# Ada and Cleo live in the same house\n\nloop Bruno Ada Cleo\npigeons 7\n",
      "line 3: Ada and Cleo live in the same house",
    ),
    (
      "loop Uncle Ines\nloop Ada Bruno\nwashing underpants 8\n",
      "line 3: the loop above doesn't serve Uncle, who owns the underpants",
    ),
    (
      "loop Ada Dario\nloop Cleo Dario\nloop Elio Dario\nloop Dario Lupe\n",
      "line 4: Dario's balcony already has three loops",
    ),
    ("Cleo faithful Nonna\nNonna flirt\n", "line 2: Nonna can't be recast"),
    (
      "leftovers Uncle\n\npigeons 3\nleftovers Uncle\n",
      "line 4: Uncle already keeps the leftovers",
    ),
    ("Cleo flirt\nleftovers Ada Bruno\n", "line 2: leftovers takes one name"),
    ("leftovers nobody\n", `line 1: expected a neighbor's name, but found "nobody"`),
  )

  with_tool(() => {
    write_file("frames/frame-0000.ppm", "earlier")
    for arguments in ["--frames 1", "--show-plan", "--out new"] {
      expect run_plan(plan, arguments)
        == CommandResult { exit_code: 2, stderr: "laundry: {complaint}\n" }
    }

    expect read_file("frames/frame-0000.ppm") == "earlier" and not has_folder("new")
  })
}

test "it says so if it can't read the plan, and makes nothing" with scenarios {
  with_tool(() => {
    expect run_command("--plan nowhere")
      == CommandResult { exit_code: 1, stderr: "laundry: \"nowhere\": no such file or folder\n" }
    expect not has_folder("frames")
  })
}

test "bytes that aren't UTF-8 are a mistake only outside a comment" with scenarios {
  with_tool(() => {
    result = run_plan(concat(["# caf", [0xe9], "\npigeons ", [0xff]]), "--show-plan")
    expect result.exit_code == 2 and result.stderr.starts_with("laundry: line 2: ")
  })
}

test "a plan's first frame is of that plan, under its own caption" with scenarios {
  with_tool(() => {
    expect run_plan("loop Cleo Milo", "--days 1 --frames 2").exit_code == 0
    season = summer.Summer(1, plans.parse("loop Cleo Milo"))
    is_same = saved_frame(0) == picture.paint(season, 0.0, "Day 1", "Summer begins.")
    expect is_same
  })
}

test "the gossip, the account and the last frame show a keeper who falls in love" with scenarios {
  with_tool(() => {
    without = run_command("--seed 4 --days 20 --frames 3 --out without").stdout
      .lines()
      .map(line => "{line}")
    kept = run_plan("leftovers Ines", "--seed 4 --days 20 --frames 3").stdout
      .lines()
      .map(line => "{line}")
    expect kept[..kept.size - 16]
      == without[..without.size - 16]
        + ["Day 20: Ines falls for Uncle. It began when Ines mistook a tile from Milo for Uncle's."]

    last = saved_frame(2)
    expect kept.last_items(14)[..12].map(row => row.words().list().join(" "))
      == Resident.all.map(owner => row_seen(last, owner))
    expect viewer.sweetheart_of(last, :ines) == :uncle

    is_same_until_then = frames_in("frames")[..2] == frames_in("without")[..2]
    expect is_same_until_then
  })
}

test "with no pigeons, notes are still being delivered late in the summer" with scenarios {
  set_time_limit(120s)
  (rope, seed) = each(("loop Ada Bruno Cleo", 3), ("loop Ada Gilda", 33))
  with_tool(() => {
    totals = [30, 60, 150, 400].map(days => {
      story = run_plan("{rope}\npigeons 0\n", "--seed {seed} --days {days} --frames 1").stdout
      story.lines().last()?.cut(' ').0.replace(",", "").to_int() else panic("there's no total")
    })

    expect totals[0] < totals[1] < totals[2] < totals[3]
  })
}

fn write_film(name: Str) {
  for frame in 0..2 {
    write_file("frames/frame-{frame.zero_pad(4)}.ppm", "{name} {frame}")
  }
}

fn is_locked(folder: Path) -> Bool {
  _ = io.lock(folder, 0s) catch io.Error { reason: :busy, .. } { return true }
  false
}

test "whenever a run's folder is replaced, it keeps to the one that it began with" with scenarios {
  set_time_limit(120s)
  is_renamed = each(true, false)
  operation = each(1..=60)
  with_tool(() => {
    write_film("earlier")
    earlier = frames_in("frames")
    (result, swapped) = sim.pause_at_file_operation(
      operation,
      1m,
      () => run_command("--days 1 --frames 2"),
      _ => {
        taken = frames_in("frames")
        had_begun = taken != earlier or main_host().run_function(() => is_locked("frames/"))
        main_host().run_function(() => {
          if is_renamed { io.rename("frames", "old") } else { io.remove_tree("frames") }
        })

        write_film("next")
        (had_begun, taken, frames_in("frames"))
      },
    )

    if operation == 60 { expect swapped is none }  // So no operation was left out.
    (had_begun, taken, next) = swapped else return
    expect run_command("--days 1 --frames 2 --out own").exit_code == 0
    (own, left) = (frames_in("own"), frames_in("frames"))

    // If the run hadn't begun yet, it may begin with the new folder.
    if not had_begun and left == own and result.exit_code == 0 { return }

    is_untouched = left == next
    is_finished = (if is_renamed { frames_in("old") } else { taken }) == own
    expect is_untouched
    if is_renamed or is_finished {
      expect is_finished and result.exit_code == 0
    } else {
      expect result.exit_code == 1
      expect result.stderr.starts_with("laundry: \"frames\" was moved or removed during the run")
        or not had_begun and result.stderr == "laundry: \"frames\": no such file or folder\n"
    }
  })
}

test "a plan whose lines end with CR alone is read, even after a comment" with scenarios {
  shown = """
    loop Ada Bruno
    Ada faithful Bruno
    Bruno faithful Ada
    Cleo dreamer
    Dario flirt
    Elio sleuth
    Fede dreamer
    Gilda dreamer
    Uncle dreamer
    Ines sleuth
    Lupe faithful Milo
    Milo faithful Lupe
    pigeons 0

    """

  with_tool(() => {
    expect run_plan("# hello\rloop Ada Bruno\rpigeons 0\r", "--show-plan")
      == CommandResult { stdout: shown }
    expect run_plan("# mixed\rloop Ada Bruno\r\n\rpigeons 7\n", "--show-plan") == CommandResult {
      exit_code: 2,
      stderr: "laundry: line 4: there may be six pigeons at most\n",
    }

    expect run_plan("pigeons 1\nloop Ada\rBruno\n", "--show-plan") == CommandResult {
      exit_code: 2,
      stderr: "laundry: line 2: a loop needs two or more balconies\n",
    }
  })
}
