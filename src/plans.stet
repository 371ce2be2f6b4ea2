// A plan says how the courtyard is rigged and cast.
import unicode
import ./cast { Resident }
import ./courtyard { FlockSize }
import ./loops { Garment }
import ./mistake { Mistake }
import ./rigging { Rigging }
import ./roles { Role, Temperament }

pub type Plan {
  pub readonly rig: Rigging,
  pub readonly roles: List<Role>,
  pub readonly pigeons: FlockSize,
  // Who keeps the notes that are left on the last evening.
  pub readonly keeper: Resident? = none,
}
  claim @roles.size == Resident.all.size
  claim every who: Resident { @roles[Int(who)].who == who }

pub fn Plan.usual() -> Plan {
  Plan { rig: rigging.usual, roles: Resident.all.map(who => Role.usual(who)), pigeons: 2 }
}

pub fn Plan.role(self, who: Resident) -> Role { @roles[Int(who)] }

// The whole plan, with nothing left out, as `parse` reads it.
pub fn Plan.statements(self) -> List<Text> {
  var statements = List<Text>()
  for loop_id, stops in @rig.loops {
    statements.push("loop {stops.map(who => who.title).join(" ")}")
    for item in @rig.washing_on(loop_id) {
      statements.push("washing {item.garment.name} {item.sunny_spot}")
    }
  }

  for role in @roles {
    if role.who is :nonna { continue }
    sweetheart = role.sweetheart.map(who => " {who.title}") else ""
    statements.push("{role.who.title} {role.temperament.name}{sweetheart}")
  }

  statements.push("pigeons {@pigeons}")
  if @keeper is some(keeper) { statements.push("leftovers {keeper.title}") }
  statements
}

// Lines are counted from 1, including those that are skipped.
pub data BadLine { number: Int, reason: Text }

// Fails at the first bad line. A line ends with LF, CR LF or CR.
pub fn parse(text: Str) -> Plan {
  var draft = Draft {}
  for index, statement in text.replace("\r\n", "\n").replace("\r", "\n").lines() {
    words = unicode.words(statement)
    if words.is_empty() or words[0].starts_with("#") { continue }
    draft.add(words) catch e { fail BadLine { number: index + 1, reason: e.reason } }
  }

  draft.finish()
}

// What a plan has said so far.
type Draft {
  rig: Rigging = rigging.bare,
  roles: List<Role> = [],
  pigeons: FlockSize? = none,
  keeper: Resident? = none,
}

fn Draft.add(edit self, words: [Str]) {
  match words {
    ["loop", ..] => @rig.add_loop(words[1..].map(name => parse_name(name)))
    ["washing", garment, spot] => @rig.add_washing(parse_garment(garment), parse_number(spot))
    ["washing", ..] => fail Mistake { reason: "washing takes a garment and a spot" }
    ["pigeons", count] => @set_pigeons(parse_number(count))
    ["pigeons", ..] => fail Mistake { reason: "pigeons takes one number" }
    ["leftovers", name] => @set_keeper(parse_name(name))
    ["leftovers", ..] => fail Mistake { reason: "leftovers takes one name" }
    else => @cast(parse_role(words))
  }
}

fn Draft.set_pigeons(edit self, count: Int) {
  if @pigeons is not none {
    fail Mistake { reason: "the pigeons have already been counted" }
  }

  @pigeons = FlockSize.of(count) else fail Mistake { reason: "there may be six pigeons at most" }
}

fn Draft.set_keeper(edit self, who: Resident) {
  if @keeper is some(keeper) {
    fail Mistake { reason: "{keeper.title} already keeps the leftovers" }
  }

  @keeper = who
}

fn Draft.cast(edit self, role: Role) {
  if @roles.any(other => other.who == role.who) {
    fail Mistake { reason: "{role.who.title} has already been cast" }
  }

  @roles.push(role)
}

// Whatever the plan left out stays as usual.
fn Draft.finish(self) -> Plan {
  usual = Plan.usual()
  Plan {
    rig: if @rig.loops.is_empty() { usual.rig } else { @rig },
    roles: usual.roles.map(role => @roles.first_where(recast => recast.who == role.who) else role),
    pigeons: @pigeons else usual.pigeons,
    keeper: @keeper,
  }
}

fn parse_role(words: [Str]) -> Role {
  who = Resident.from_title(words[0])
    else fail unexpected(words[0], "loop, washing, pigeons, leftovers or a neighbor's name")
  if words.size is not 2 | 3 {
    fail Mistake { reason: "{who.title} takes a temperament, and at most one sweetheart" }
  }

  temperament = Temperament.from_name(words[1])
    else fail unexpected(words[1], "faithful, dreamer, sleuth or flirt")
  Role.recast(who, temperament, words.get(2).map(name => parse_name(name)))
}

fn parse_name(word: Str) -> Resident {
  Resident.from_title(word) else fail unexpected(word, "a neighbor's name")
}

fn parse_garment(word: Str) -> Garment {
  Garment.from_name(word) else fail unexpected(word, "sheet, underpants, socks, shirt or dress")
}

fn parse_number(word: Str) -> Int {
  if not word.bytes.all(byte => byte.is_digit()) {
    fail unexpected(word, "a number in plain digits")
  }

  word.parse_digits(10) else fail Mistake { reason: "{word} is too large" }
}

fn unexpected(word: Str, wanted: Str) -> Mistake {
  Mistake { reason: "expected {wanted}, but found \"{word}\"" }
}
