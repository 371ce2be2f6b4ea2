// A plan says how the courtyard is rigged and cast.
import unicode
import ./cast { Resident }
import ./courtyard { FlockSize }
import ./line { Garment }
import ./mistake { Mistake }
import ./rigging { Rigging }
import ./roles { Role }

pub type Plan {
  pub readonly rig: Rigging,
  pub readonly roles: List<Role>,
  pub readonly pigeons: FlockSize,
}
  claim @roles.size == Resident.all.size
  claim every who: Resident { @roles[Int(who)].who == who }

pub fn Plan.usual() -> Plan {
  Plan { rig: rigging.usual, roles: Resident.all.map(who => Role.usual(who)), pigeons: 2 }
}

pub fn Plan.role(self, who: Resident) -> Role { @roles[Int(who)] }

// Lines are counted from 1, including those that are skipped.
pub data BadLine { number: Int, reason: Text }

// Fails at the first bad line.
pub fn parse(text: Str) -> Plan {
  var draft = Draft {}
  for index, statement in text.lines() {
    words = unicode.words(statement)
    if words.is_empty() or words[0].starts_with("#") { continue }
    draft.add(words) catch e { fail BadLine { number: index + 1, reason: e.reason } }
  }

  draft.finish()
}

// What a plan has said so far.
type Draft { rig: Rigging = rigging.bare }

fn Draft.add(edit self, words: [Str]) {
  match words {
    ["loop", ..] => @rig.add_loop(words[1..].map(name => parse_name(name)))
    ["washing", garment, spot] => @rig.add_washing(parse_garment(garment), parse_number(spot))
    ["washing", ..] => fail Mistake { reason: "washing takes a garment and a spot" }
    else => fail unexpected(words[0], "loop or washing")
  }
}

// Whatever the plan left out stays as usual.
fn Draft.finish(self) -> Plan {
  usual = Plan.usual()
  Plan { ..usual, rig: if @rig.routes.is_empty() { usual.rig } else { @rig } }
}

fn parse_name(word: Str) -> Resident {
  Resident.from_title(word) else fail unexpected(word, "a neighbor's name")
}

fn parse_garment(word: Str) -> Garment {
  Garment.from_name(word) else fail unexpected(word, "sheet, underpants, socks, shirt or dress")
}

fn parse_number(word: Str) -> Int {
  if not word.bytes.all(byte => byte.is_digit()) {
    fail unexpected(word, "a number in plain digits")
  }

  word.parse_digits(10) else fail Mistake { reason: "{word} is too large" }
}

fn unexpected(word: Str, wanted: Str) -> Mistake {
  Mistake { reason: "expected {wanted}, but found \"{word}\"" }
}
