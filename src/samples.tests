// What the tests try the program on.
import random { Rng }
import ./cast { Resident }
import ./loops { Garment }
import ./plans { Plan }
import ./rigging { LoopId }
import ./summer { Summer }

pub fn usual_summer(seed: Int) -> Summer { Summer(seed, Plan.usual()) }

// The usual loops.
pub const attic: LoopId = 0
pub const middle: LoopId = 2
pub const usual_loops: List<LoopId> = [0, 1, 2, 3]

// Makes up statements, and keeps each one that's accepted. Some plans are sparse, and some are
// full.
pub fn random_plan(seed: Int) -> Plan {
  var rng = random.new(seed), text = "", plan = Plan.usual()
  for _ in 0..5 + rng.below(90) {
    longer = "{text}{random_statement(edit rng)}\n"
    plan = plans.parse(longer) catch _ { continue }
    text = longer
  }

  plan
}

pub fn without_pigeons(plan: Plan) -> Plan {
  statements = plan.statements().filter(text => not text.starts_with("pigeons"))
  plans.parse("{statements.join("\n")}\npigeons 0")
}

fn random_statement(edit rng: Rng) -> Text {
  match rng.below(12) {
    0 | 1 => random_loop(edit rng)
    2 => "pigeons {rng.below(7)}"
    3..=5 => {
      temperaments: List<Text> = ["faithful", "dreamer", "sleuth", "flirt"]
      sweetheart = Resident.all.get(rng.below(16))?.title else ""
      "{Resident.all[rng.below(12)].title} {temperaments[rng.below(4)]} {sweetheart}"
    }
    else => {
      spot = if rng.chance(0.3) { 16 * rng.below(4) } else { rng.below(50) }
      "washing {Garment.all[rng.below(5)].name} {spot}"
    }
  }
}

fn random_loop(edit rng: Rng) -> Text {
  var houses = cast.House.all.map(house => Resident.all.filter(who => who.house == house))
  rng.shuffle(edit houses)
  for edit house in houses { rng.shuffle(edit house) }
  size = 2 + rng.below(if rng.chance(0.15) { 11 } else { 2 })
  "loop " + List.filled_by(size, at => houses[at % 2][at / 2].title).join(" ")
}

// A slow model of who is joined to whom: each loop merges the groups of everyone on it.
pub fn groups(rig: rigging.Rigging) -> List<Int> {
  var group_of = List.filled_by(12, at => at)
  for stops in rig.loops {
    merged = stops.map(who => group_of[Int(who)])
    group_of = group_of.map(group => if merged.has(group) { merged[0] } else { group })
  }

  group_of
}

// As many loops and pigeons as there may be, with a loop through everyone and two very steep ones.
pub const crowded = """
  loop Ada Bruno Cleo Dario Elio Fede Nonna Gilda Uncle Ines Lupe Milo
  washing sheet 108
  washing socks 175
  washing dress 1
  loop Uncle Bruno
  washing underpants 6
  loop Ada Milo
  loop Lupe Dario Nonna
  washing shirt 20
  loop Cleo Fede
  loop Cleo Fede
  Cleo sleuth Nonna
  Ada dreamer
  Dario flirt Ines
  pigeons 6
  """

// Everyone writes toward Ada and Bruno, until those two walls and the short loops are all full.
pub const funnel = """
  loop Ada Bruno
  loop Bruno Cleo
  washing dress 16
  washing dress 15
  loop Cleo Dario Elio Fede Uncle Gilda Lupe Ines Nonna Milo
  Cleo faithful Bruno
  Dario faithful Cleo
  Elio faithful Dario
  Fede faithful Cleo
  Uncle faithful Cleo
  Gilda faithful Cleo
  Lupe faithful Cleo
  Ines faithful Cleo
  Milo faithful Cleo
  pigeons 0
  """
