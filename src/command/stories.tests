// Whole summers, compared with records of what they print. The records are in stories/.
import server/scenarios { CommandResult, run_command }
import ../main { frames_in, run_plan, with_tool }
import ../samples
import ./planning { usual_plan }

const records = embed "stories/"

pub fn recorded(name: Str) -> Text {
  (_, story) = records.first_where(((file, _)) => file == "{name}.txt") else panic("no such record")
  story.utf8() else panic("a record is text")
}

test "the usual plan tells the usual story" with scenarios {
  story = recorded("usual-ten-days")
  with_tool(() => {
    expect run_plan(usual_plan, "--days 10 --frames 1") == CommandResult { stdout: story }
    expect run_command("--days 10 --frames 1 --out unplanned") == CommandResult { stdout: story }
    is_same = frames_in("frames") == frames_in("unplanned")
    expect is_same
  })
}

test "if nobody on a loop has cause to write, nothing happens all summer" with scenarios {
  story = recorded("nobody-writes")
  with_tool(() => {
    expect run_plan("loop Cleo Fede\nwashing dress 8\nInes sleuth Nonna\npigeons 6\n", "--frames 1")
      == CommandResult { stdout: story }
    expect run_plan("# a quiet summer\rloop Cleo Fede\rpigeons 0\r", "--frames 1")
      == CommandResult { stdout: story.replace("Ines     Nonna", "Ines     -    ") }
  })
}

test "the gossip explains each romance" with scenarios {
  (seed, days) = each((45, 20), (4, 30), (11, 20))
  with_tool(() => {
    expect run_command("--seed {seed} --days {days} --frames 1")
      == CommandResult { stdout: recorded("seed-{seed}") }
  })
}

test "the account counts the leftovers in their keeper's wall" with scenarios {
  (keeper, seed, days, record) = each(
    ("Ada", 1, 60, "ada-keeps-usual-summer"),
    ("Uncle", 1, 3, "uncle-keeps-three-days"),
    ("Uncle", 11, 3, "uncle-keeps-quiet-summer"),
    ("Nonna", 45, 60, "nonna-keeps-until-full"),
  )

  with_tool(() => {
    expect run_plan("leftovers {keeper}\n", "--seed {seed} --days {days} --frames 1")
      == CommandResult { stdout: recorded(record) }
  })
}

test "with one pigeon, the residents leave it to clear a short loop" with scenarios {
  with_tool(() => {
    expect run_plan("loop Ada Bruno Cleo\npigeons 1\n", "--seed 3 --frames 1")
      == CommandResult { stdout: recorded("short-loop-one-pigeon") }
  })
}

test "with no pigeons, the residents clear their own jams" with scenarios {
  (plan, seed, record) = each(
    ("loop Ada Bruno Cleo\npigeons 0\n", 3, "short-loop-no-pigeons"),
    (samples.funnel, 5, "funnel"),
  )

  with_tool(() => {
    expect run_plan(plan, "--seed {seed} --frames 1") == CommandResult { stdout: recorded(record) }
  })
}

test "with no pigeons, two chains of loops keep their own tiles, despite a keeper" with scenarios {
  plan = """
    loop Ada Bruno Cleo
    loop Lupe Milo Uncle
    washing underpants 20
    Cleo flirt
    Uncle sleuth Ada
    pigeons 0
    leftovers Cleo
    """

  with_tool(() => {
    expect run_plan(plan, "--seed -7 --days 30 --from-day 29 --frames 3")
      == CommandResult { stdout: recorded("two-chains-with-keeper") }
  })
}
