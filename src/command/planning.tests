// How the command reads a plan, shows it, and refuses a bad one.
import io
import server/scenarios { CommandResult, main_host, read_file, run_command, write_file }
import ../main { run_plan, saved_frame, with_tool }
import ../picture
import ../plans
import ../summer

const usual_cast = """
  Ada faithful Bruno
  Bruno faithful Ada
  Cleo dreamer
  Dario flirt
  Elio sleuth
  Fede dreamer
  Gilda dreamer
  Uncle dreamer
  Ines sleuth
  Lupe faithful Milo
  Milo faithful Lupe
  """

pub const usual_plan = """
  loop Ada Bruno Cleo Dario
  washing dress 26
  loop Dario Elio Fede Nonna
  washing sheet 42
  washing shirt 5
  loop Nonna Gilda Uncle Ines
  washing sheet 11
  washing underpants 39
  loop Lupe Milo Uncle Dario
  washing socks 10
  {usual_cast}
  pigeons 2

  """

fn has_folder(path: Path) -> Bool {
  var is_there = false
  main_host().edit_disk(disk => {
    with Fs, Disk, FileInfo, FileControl = edit disk {
      is_there = io.exists(path) catch e { panic("{e}") }
    }
  })

  is_there
}

test "it shows the whole plan in force, and makes no frames" with scenarios {
  plan = "# Uncle gets ideas\npigeons 0\nUncle  flirt Nonna\n\nloop Uncle Gilda Nonna\n  washing underpants 32\n"
    + "Ada dreamer\nwashing sheet 0\nloop Milo\tCleo\nCleo faithful Milo"
  recast = usual_cast
    .replace("Ada faithful Bruno", "Ada dreamer")
    .replace("Cleo dreamer", "Cleo faithful Milo")
    .replace("Uncle dreamer", "Uncle flirt Nonna")
  shown = """
    loop Uncle Gilda Nonna
    washing underpants 32
    washing sheet 0
    loop Milo Cleo
    {recast}
    pigeons 0

    """

  with_tool(() => {
    expect run_command("--show-plan") == CommandResult { stdout: usual_plan }
    expect run_plan(plan, "--show-plan") == CommandResult { stdout: shown }
    expect not has_folder("frames")

    story = run_plan(plan, "--frames 1")
    expect story.exit_code == 0 and has_folder("frames")
    expect run_plan(shown, "--frames 1") == story
  })
}

test "it shows who keeps the leftovers last" with scenarios {
  plan = "# Milo takes in the washing\nleftovers  Milo\nloop Lupe Milo Uncle\nwashing socks 10\npigeons 1\n"
  shown = "loop Lupe Milo Uncle\nwashing socks 10\n{usual_cast}\npigeons 1\nleftovers Milo\n"
  with_tool(() => {
    expect run_plan(plan, "--show-plan") == CommandResult { stdout: shown }
  })
}

test "it shows a plan tidily, whatever its spacing, and though it rigs a loop twice"
    with scenarios {
  plan =
    "\u{feff}loop\u{a0}Nonna\tMilo \r\n  washing sheet 008\nloop Nonna Milo\nwashing sheet 16\n"
      + "Milo flirt\npigeons 06"
  recast = usual_cast.replace("Milo faithful Lupe", "Milo flirt")
  shown =
    "loop Nonna Milo\nwashing sheet 8\nloop Nonna Milo\nwashing sheet 16\n{recast}\npigeons 6\n"
  with_tool(() => {
    expect run_plan(plan, "--show-plan") == CommandResult { stdout: shown }
  })
}

test "a plan whose lines end with CR alone is read, even after a comment" with scenarios {
  shown = "loop Ada Bruno\n{usual_cast}\npigeons 0\n"
  with_tool(() => {
    expect run_plan("# hello\rloop Ada Bruno\rpigeons 0\r", "--show-plan")
      == CommandResult { stdout: shown }
    expect run_plan("# mixed\rloop Ada Bruno\r\n\rpigeons 7\n", "--show-plan") == CommandResult {
      exit_code: 2,
      stderr: "laundry: line 4: there may be six pigeons at most\n",
    }

    expect run_plan("pigeons 1\nloop Ada\rBruno\n", "--show-plan") == CommandResult {
      exit_code: 2,
      stderr: "laundry: line 2: a loop needs two or more balconies\n",
    }
  })
}

test "a mistake in a plan is reported by its line, and nothing is made or removed" with scenarios {
  (plan, complaint) = each(
    (
      "# Ada and Cleo live in the same house\n\nloop Bruno Ada Cleo\npigeons 7\n",
      "line 3: Ada and Cleo live in the same house",
    ),
    (
      "loop Uncle Ines\nloop Ada Bruno\nwashing underpants 8\n",
      "line 3: the loop above doesn't serve Uncle, who owns the underpants",
    ),
    (
      "loop Ada Dario\nloop Cleo Dario\nloop Elio Dario\nloop Dario Lupe\n",
      "line 4: Dario's balcony already has three loops",
    ),
    ("Cleo faithful Nonna\nNonna flirt\n", "line 2: Nonna can't be recast"),
    (
      "leftovers Uncle\n\npigeons 3\nleftovers Uncle\n",
      "line 4: Uncle already keeps the leftovers",
    ),
    ("Cleo flirt\nleftovers Ada Bruno\n", "line 2: leftovers takes one name"),
    ("leftovers nobody\n", `line 1: expected a neighbor's name, but found "nobody"`),
  )

  with_tool(() => {
    write_file("frames/frame-0000.ppm", "earlier")
    for arguments in ["--frames 1", "--show-plan", "--out new"] {
      expect run_plan(plan, arguments)
        == CommandResult { exit_code: 2, stderr: "laundry: {complaint}\n" }
    }

    expect read_file("frames/frame-0000.ppm") == "earlier" and not has_folder("new")
  })
}

test "it says so if it can't read the plan, and makes nothing" with scenarios {
  (file, arguments) = each(("nowhere", ""), ("nowhere.txt", "--frames 1"))
  with_tool(() => {
    expect run_command("--plan {file} {arguments}")
      == CommandResult { exit_code: 1, stderr: "laundry: \"{file}\": no such file or folder\n" }
    expect not has_folder("frames")
  })
}

test "bytes that aren't UTF-8 are a mistake only outside a comment" with scenarios {
  with_tool(() => {
    result = run_plan(concat(["# caf", [0xe9], "\npigeons ", [0xff]]), "--show-plan")
    expect result.exit_code == 2 and result.stderr.starts_with("laundry: line 2: ")
  })
}

test "a plan's first frame is of that plan, under its own caption" with scenarios {
  with_tool(() => {
    expect run_plan("loop Cleo Milo", "--days 1 --frames 2").exit_code == 0
    season = summer.Summer(1, plans.parse("loop Cleo Milo"))
    is_same = saved_frame(0) == picture.paint(season, 0.0, "Day 1", "Summer begins.")
    expect is_same
  })
}
