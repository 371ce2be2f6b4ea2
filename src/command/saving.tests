// What the command does to the folder that it saves a film in.
import file_details
import io
import sim
import server/scenarios {
  CommandResult, check_concurrent, main_host, read_file, read_file_bytes, run_command,
  start_command, write_file,
}
import ../main { frame_path, frames_in, run_plan, with_tool }
import ./stories { recorded }

// Stands in for another run. Each frame has just the film's name and its own number.
fn write_film(name: Str, frames: Int) {
  for frame in 0..frames { write_file(frame_path("frames", frame), "{name} {frame}") }
}

test "it saves numbered PPM frames, in ./frames unless it's told otherwise" with scenarios {
  with_tool(() => {
    expect run_command("--days 1 --frames 2").exit_code == 0
    expect run_command("--days 1 --frames 1 --out a/b").exit_code == 0
    first = read_file_bytes("frames/frame-0000.ppm") else panic("there's no first frame")
    expect first.starts_with("P6\n1280 1024\n255\n") and first.size == 17 + 1280 * 1024 * 3
    last = read_file_bytes("frames/frame-0001.ppm")
    expect last != first and last == read_file_bytes("a/b/frame-0000.ppm")
    expect read_file_bytes("frames/frame-0002.ppm") is none
  })
}

test "it says so if it can't save" with scenarios {
  with_tool(() => {
    expect run_command("--out a-file")
      == CommandResult { exit_code: 1, stderr: "laundry: \"a-file\": it isn't a folder\n" }
  })
}

test "it replaces an earlier film, but won't leave the end of a longer one behind" with scenarios {
  with_tool(() => {
    expect run_command("--days 1 --frames 2").exit_code == 0
    expect run_command("--days 2 --frames 2").exit_code == 0
    first = read_file_bytes("frames/frame-0000.ppm")
    expect run_command("--days 1 --frames 1") == CommandResult {
      exit_code: 1,
      stderr: "laundry: \"frame-0001.ppm\" is left from another film. Remove it, or choose another --out.\n",
    }

    expect read_file_bytes("frames/frame-0000.ppm") == first
  })
}

test "a shorter film that's refused prints nothing, and touches neither frame" with scenarios {
  plan = "loop Nonna Gilda\nwashing sheet 8\nElio dreamer Ines\n"
  with_tool(() => {
    expect run_plan(plan, "--days 2 --frames 2 --out film")
      == CommandResult { stdout: recorded("two-quiet-days") }
    earlier = frames_in("film")
    expect earlier.count(frame => frame is not none) == 2

    result = run_plan(plan, "--days 2 --frames 1 --out film")
    expect result.exit_code == 1 and result.stdout == ""
    expect result.stderr.contains("frame-0001.ppm")
    is_untouched = frames_in("film") == earlier
    expect is_untouched
  })
}

test "it removes nothing but frames" with scenarios {
  others = ["notes.txt", "frame-0000.png", "frame-0000.ppm.bak", "frame-x.ppm", "a/frame-0000.ppm"]
  with_tool(() => {
    for name in others[..] + ["frame-0000.ppm"] { write_file("frames/{name}", "mine") }
    expect run_command("--days 1 --frames 1").exit_code == 0
    for name in others { expect read_file("frames/{name}") == "mine" }
  })
}

test "it leaves an earlier film alone if one of its frames is read-only" with scenarios {
  with_tool(() => {
    write_film("earlier", frames: 3)
    earlier = frames_in("frames")
    main_host().edit_disk(disk => {
      with Fs, Disk, FileInfo, FileControl = edit disk {
        file_details.chmod("frames/frame-0001.ppm", 0o444) catch e { panic("{e}") }
      }
    })

    expect run_command("--days 1 --frames 3") == CommandResult {
      exit_code: 1,
      stderr: "laundry: \"frames/frame-0001.ppm\": access is denied\n",
    }

    expect frames_in("frames") == earlier
  })
}

test "a film that's cut short doesn't end with the last frame of an earlier one" with scenarios {
  with_tool(() => {
    expect run_command("--days 1 --frames 3").exit_code == 0
    tool = start_command("--seed 7 --days 20 --frames 3")
    tool.close_output()  // As `| head` does.
    expect tool.wait_for_exit(10s) == 141
    has_last_frame = read_file_bytes("frames/frame-0002.ppm") is not none
    expect not has_last_frame
  })
}

// Says whether the frames are the film's first few, in order, and then no more.
fn is_start_of(film: [List<u8>?], frames: [List<u8>?]) -> Bool {
  count = frames.count(frame => frame is not none)
  frames[..count] == film[..count]
}

// Frames aren't synced, so nothing is promised of them after a power cut.
test "however a run is stopped, the folder has the start of one film, and no more" with scenarios {
  set_time_limit(120s)
  with_tool(() => {
    expect run_command("--days 1 --frames 3 --out new").exit_code == 0
    write_film("earlier", frames: 3)
    (earlier, new) = (frames_in("frames"), frames_in("new"))

    result = simulate(except: [:power_loss], () => run_command("--days 1 --frames 3"))
    left = frames_in("frames")
    is_one_film = is_start_of(earlier, left) or is_start_of(new, left)
    is_whole = left == new
    expect is_one_film
    expect is_whole or result.exit_code != 0
  })
}

test "two runs that share a folder leave one of their films, whole" with scenarios {
  set_time_limit(120s)
  with_tool(() => check_concurrent("--days 1 --frames 2", "--days 2 --from-day 2 --frames 2"))
}

fn is_locked(folder: Path) -> Bool {
  _ = io.lock(folder, 0s) catch io.Error { reason: :busy, .. } { return true }
  false
}

test "whenever a run's folder is replaced, it keeps to the one that it began with" with scenarios {
  set_time_limit(120s)
  is_renamed = each(true, false)
  operation = each(1..=60)
  with_tool(() => {
    write_film("earlier", frames: 2)
    earlier = frames_in("frames")
    (result, swapped) = sim.pause_at_file_operation(
      operation,
      1m,
      () => run_command("--days 1 --frames 2"),
      _ => {
        taken = frames_in("frames")
        had_begun = taken != earlier or main_host().run_function(() => is_locked("frames/"))
        main_host().run_function(() => {
          if is_renamed { io.rename("frames", "old") } else { io.remove_tree("frames") }
        })

        write_film("next", frames: 2)
        (had_begun, taken, frames_in("frames"))
      },
    )

    if operation == 60 { expect swapped is none }  // So no operation was left out.
    (had_begun, taken, next) = swapped else return
    expect run_command("--days 1 --frames 2 --out own").exit_code == 0
    (own, left) = (frames_in("own"), frames_in("frames"))

    // If the run hadn't begun yet, it may begin with the new folder.
    if not had_begun and left == own and result.exit_code == 0 { return }

    is_untouched = left == next
    is_finished = (if is_renamed { frames_in("old") } else { taken }) == own
    expect is_untouched
    if is_renamed or is_finished {
      expect is_finished and result.exit_code == 0
    } else {
      expect result.exit_code == 1
      expect result.stderr.starts_with("laundry: \"frames\" was moved or removed during the run")
        or not had_begun and result.stderr == "laundry: \"frames\": no such file or folder\n"
    }
  })
}
