import random
import ./rigging { Washing }
import ./samples

fn complaint(text: Str) -> Text {
  _ = parse(text) catch e { return "{e.number}: {e.reason}" }
  "accepted"
}

expect parse("") == Plan.usual()
expect parse("\n \t\n#loop Ada Bruno\n  # pigeons 9") == Plan.usual()

test "any loop does away with the usual loops and washing, and washing goes on the last one" {
  rig = parse("loop Ada Bruno\nloop Milo Cleo Dario\nwashing dress 32\nwashing socks 0").rig
  expect rig.loops == [[:ada, :bruno], [:milo, :cleo, :dario]]
  expect rig.washing == [
    Washing { garment: :dress, on: 1, sunny_spot: 32 },
    Washing { garment: :socks, on: 1, sunny_spot: 0 },
  ]
}

test "a plan may come from any editor" {
  expect parse("\u{feff}loop\u{a0}Cleo\u{b}Milo \r\n\twashing  dress 08\r\n")
    == parse("loop Cleo Milo\nwashing dress 8")
}

test "a loop zigzags through two or more different balconies" {
  expect complaint("loop") == "1: a loop needs two or more balconies"
  expect complaint("loop Ada") == "1: a loop needs two or more balconies"
  expect complaint("loop Ada Bruno Ada") == "1: Ada is on this loop twice"
  expect complaint("# no\n\nloop Bruno Ada Cleo\nloop") == "3: Ada and Cleo live in the same house"
  expect complaint("loop Ada bruno") == `1: expected a neighbor's name, but found "bruno"`
  expect complaint("loop Ada Bruno # top") == `1: expected a neighbor's name, but found "#"`
}

test "there may be six loops, and three at a balcony" {
  three = "loop Ada Bruno\n".repeat(3)
  six = three + "loop Cleo Dario\n".repeat(3)
  expect parse(six).rig.loops.size == 6
  expect complaint(six + "loop Elio Fede") == "7: there may be six loops at most"
  expect complaint(three + "loop Cleo Bruno Elio") == "4: Bruno's balcony already has three loops"
}

test "a garment needs a loop that serves its owner, and a spot on it" {
  expect complaint("washing socks 3\nloop Cleo Milo") == "1: there's no loop above to hang it on"
  for (rest, reason) in [
    ("sheet 3", "the loop above doesn't serve Nonna, who owns the sheet"),
    ("dress 17", "this loop's spots go from 0 to 16"),
    ("dress -1", `expected a number in plain digits, but found "-1"`),
    ("dress 99999999999999999999", "99999999999999999999 is too large"),
    ("Dress 3", `expected sheet, underpants, socks, shirt or dress, but found "Dress"`),
    ("dress", "washing takes a garment and a spot"),
    ("dress 3 4", "washing takes a garment and a spot"),
  ] {
    expect complaint("loop Nonna Milo\nloop Cleo Milo\nwashing {rest}") == "3: {reason}"
  }
}

test "each loop takes three garments, at different spots" {
  two = "loop Cleo Milo\nwashing dress 0\nwashing dress 16\n"
  three = two + "washing socks 1\n"
  expect parse(three + three).rig.washing.size == 6
  expect complaint(three + "washing socks 2") == "5: a loop takes three garments at most"
  expect complaint(two + "washing socks 16") == "4: spot 16 already has a garment"
}

test "recasting someone, or counting the pigeons, leaves the rest as usual" {
  plan = parse("Ada dreamer\nCleo faithful Nonna\npigeons 6")
  changed = plan.roles.filter(role => role != Role.usual(role.who))
  expect changed.map(role => (role.who, role.temperament, role.sweetheart))
    == [(:ada, :dreamer, none), (:cleo, :faithful, :nonna)]
  expect plan.pigeons == 6 and plan.rig == rigging.usual
}

test "a mistake in the cast or the pigeons is explained" {
  for (statement, reason) in [
    ("Nonna flirt", "Nonna can't be recast"),
    ("Nonna grandmother", "Nonna can't be recast"),
    ("Cleo grandmother", "only Nonna is a grandmother"),
    ("Ada faithful", "Ada needs a sweetheart to be faithful to"),
    ("Cleo sleuth Cleo", "Cleo can't be their own sweetheart"),
    ("Dario flirt", "Dario has already been cast"),
    ("Cleo", "Cleo takes a temperament, and at most one sweetheart"),
    ("Cleo flirt Ada Milo", "Cleo takes a temperament, and at most one sweetheart"),
    ("Cleo Milo", `expected faithful, dreamer, sleuth or flirt, but found "Milo"`),
    ("Cleo flirt Romeo", `expected a neighbor's name, but found "Romeo"`),
    (
      "cleo flirt",
      `expected loop, washing, pigeons, leftovers or a neighbor's name, but found "cleo"`,
    ),
    ("pigeons 7", "there may be six pigeons at most"),
    ("pigeons +1", `expected a number in plain digits, but found "+1"`),
    ("pigeons", "pigeons takes one number"),
    ("pigeons 1 2", "pigeons takes one number"),
  ] {
    expect complaint("Dario flirt\n{statement}") == "2: {reason}"
  }

  expect complaint("pigeons 0\npigeons 0") == "2: the pigeons have already been counted"
}

test "any of the twelve may keep the leftovers, wherever the plan says so, and it's shown last" {
  who = each(Resident.all)
  var statements: List<Text> = ["loop Cleo Milo", "washing socks 3", "Ada dreamer", "pigeons 1"]
  without = parse(statements.join("\n"))
  statements.insert(each(0..=4), "leftovers {who.title}")
  plan = parse(statements.join("\n"))
  expect without.keeper is none and plan == Plan { ..without, keeper: who }
  expect plan.statements() == without.statements() + ["leftovers {who.title}"]
}

test "leftovers takes one name, once" {
  expect complaint("leftovers") == "1: leftovers takes one name"
  expect complaint("leftovers Ada Bruno") == "1: leftovers takes one name"
  expect complaint("leftovers ada") == `1: expected a neighbor's name, but found "ada"`
  expect complaint("leftovers Ada\nleftovers Milo") == "2: Ada already keeps the leftovers"
}

const line_ends = ascii_set("\r\n")

test "any text is either accepted, or refused at its first bad line" (statements: List<Text>) {
  text = statements.join("\n")
  _ = parse(text) catch e {
    lines = text.split_text("\r\n").list().flat_map(part => part.split_in(line_ends))
    expect complaint(lines[..e.number - 1].join("\n")) == "accepted"
    return
  }
}

test "line endings change neither a plan nor the number of its bad line" (seed: Int) {
  var rng = random.new(seed), text = "", lines = 0
  plan = samples.random_plan(seed)
  for statement in plan.statements() {
    for content in ["# a comment", "", statement][rng.below(3)..] {
      // An LF that came straight after a CR would be part of that ending.
      endings: List<Text> = ["\r", "\r\n", "\n"]
      text.add(content)
      text.add(endings[rng.below(if text.ends_with("\r") { 2 } else { 3 })])
      lines += 1
    }
  }

  expect parse(text) == plan
  expect complaint(text + "pigeons") == "{lines + 1}: pigeons takes one number"
}

test "a plan that's written out reads back the same" (seed: Int) {
  for plan in [Plan.usual(), samples.random_plan(seed)] {
    expect parse(plan.statements().join("\n")) == plan
  }
}
