// The gossip, the account and the frames all tell of the same summer.
import server/scenarios { CommandResult, run_command }
import ../canvas { Canvas }
import ../cast { Resident }
import ../diary { diary_until }
import ../gossip { Gossip }
import ../main { frames_in, run_plan, saved_frame, with_tool }
import ../picture
import ../plans { Plan }
import ../viewer { Hue }

// What a run prints. The account's heading and rows have one space between their words.
data Printout { news: List<Text>, heading: Text, rows: List<Text>, totals: Text }

// A blank line comes before the account, and another after it.
fn Printout.new(result: CommandResult) -> Printout {
  [news, account, [totals]] = result.stdout.lines().split_where(line => line.is_empty())
    else panic("a run prints the news, an account and a line of totals")
  lines = account.map(line => line.words().list().join(" "))
  Printout { news: news.map(line => "{line}"), heading: lines[0], rows: lines[1..], totals }
}

// Writes a wall's row of the account, from the picture alone.
fn row_seen(frame: Canvas, owner: Resident) -> Text {
  hues = viewer.hues_in_wall(frame, owner)
  counts = Resident.all.map(home => hues.count(hue => hue == Hue { home, is_pink: false }))
    + [hues.count(hue => hue.is_pink)]

  "{owner.title} {viewer.sweetheart_of(frame, owner)?.title else "-"} "
    + counts.map(count => if count == 0 { "." } else { "{count}" }).join(" ")
}

test "it prints the gossip, and then an account of the walls" with scenarios {
  with_tool(() => {
    printed = run_command("--days 15 --frames 1").stdout
    (news, some(account)) = printed.cut_text("\n\n") else panic("there's no account")
    expect news.lines().all(line => line.starts_with("Day ")) and news.contains(" falls for ")
    expect account.starts_with("Wall of") and account.ends_with(" by pigeon.\n")
  })
}

test "the account says what the last frame shows" with scenarios {
  arguments = each("--days 1", "--seed 2 --days 12", "--seed 3", "--seed -4 --days 400")
  with_tool(() => {
    printed = Printout(run_command("{arguments} --frames 2"))
    last = saved_frame(1)
    expect printed.heading
      == "Wall of Loves Ada Bruno Cleo Dario Elio Fede Nonna Gilda Uncle Ines Lupe Milo Pink"
    expect printed.rows == Resident.all.map(owner => row_seen(last, owner))
    expect Resident.all.sum(owner => viewer.hues_in_wall(last, owner).size) == 3840
  })
}

test "each piece of gossip has its own day, and the totals count every delivery" with scenarios {
  seed = each(1, 7)
  told = diary_until(seed, 30, 30 * 300).told
  var talk = Gossip(Plan.usual()), news = List<Text>()
  for (day, got) in told {
    if talk.hear(got) is some(sentence) { news.push("Day {day}: {sentence}") }
  }

  all = told.map(((_, got)) => got)
  totals = "{all.size.with_commas()} delivered, "
    + "{all.count(got => got.receiver != got.note.to)} to the wrong balcony, "
    + "{all.count(got => got.supposed != got.note.from)} put down to the wrong sender, "
    + "{all.count(got => got.by_pigeon)} by pigeon."

  schedule = each("--frames 1", "--frames 3 --from-day 29")
  with_tool(() => {
    printed = Printout(run_command("--seed {seed} --days 30 {schedule}"))
    expect news.size >= 5 and printed.news == news
    expect printed.totals == totals
  })
}

test "each saved frame shows its own moment, under the date and the latest gossip" with scenarios {
  with_tool(() => {
    expect run_command("--seed 2 --days 14 --from-day 12 --frames 3").exit_code == 0
    for frame, (ticks, date) in [(3300, "Day 12"), (3750, "Day 13"), (4200, "Day 14")] {
      plain = diary_until(2, 14, ticks)
      var talk = Gossip(Plan.usual())
      latest = plain.told.filter_map(((_, got)) => talk.hear(got)).last() else panic("no gossip")
      caption = if frame == 2 { talk.last_word() } else { latest }
      is_same =
        saved_frame(frame) == picture.paint(plain.season, F64(ticks) / 4200.0, date, caption)
      expect is_same  // Two frames are too large to print.
    }
  })
}

test "the gossip, the account and the last frame show a keeper who falls in love" with scenarios {
  with_tool(() => {
    without = Printout(run_command("--seed 4 --days 20 --frames 3 --out without"))
    kept = Printout(run_plan("leftovers Ines", "--seed 4 --days 20 --frames 3"))
    expect kept.news
      == without.news
        + ["Day 20: Ines falls for Uncle. It began when Ines mistook a tile from Milo for Uncle's."]

    last = saved_frame(2)
    expect kept.rows == Resident.all.map(owner => row_seen(last, owner))
    expect viewer.sweetheart_of(last, :ines) == :uncle

    is_same_until_then = frames_in("frames")[..2] == frames_in("without")[..2]
    expect is_same_until_then
  })
}

test "with no pigeons, notes are still being delivered late in the summer" with scenarios {
  set_time_limit(120s)
  (stops, seed) = each(("Ada Bruno Cleo", 3), ("Ada Gilda", 33))
  with_tool(() => {
    totals = [30, 60, 150, 400].map(days => {
      printed =
        Printout(run_plan("loop {stops}\npigeons 0\n", "--seed {seed} --days {days} --frames 1"))
      printed.totals.cut(' ').0.replace(",", "").to_int() else panic("there's no total")
    })

    expect totals[0] < totals[1] < totals[2] < totals[3]
  })
}
