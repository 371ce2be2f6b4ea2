// Turns deliveries into the courtyard's news, and the walls into a final account.
import ./cast { Resident }
import ./plans { Plan }
import ./summer { Delivery, Summer }

// The grandmother is in the news for her first pink tile, and after each this many.
const pinks_per_headline = 25

pub type Gossip {
  pub readonly headline: Text,
  delivered: Int = 0,
  astray: Int = 0,
  misread: Int = 0,
  by_pigeon: Int = 0,
  nonnas_pinks: Int = 0,
  // The first tile that either of two people supposed was from the other.
  beginnings: Map<(Int, Int), Delivery> = Map(),
}

pub fn Gossip.new(plan: Plan) -> Gossip { Gossip { headline: first_word(plan) } }

fn first_word(plan: Plan) -> Text {
  if plan.role(:ada).sweetheart == :bruno
      and plan.role(:lupe).sweetheart == :milo
      and plan.rig.washing.any(item => item.garment is :sheet) {
    "Ada loves Bruno, Lupe loves Milo, and Nonna has sheets to dry."
  } else {
    "Summer begins."
  }
}

// Takes note of a delivery, and returns a sentence about it if it's news.
pub fn Gossip.hear(edit self, got: Delivery) -> Text? {
  @delivered += 1
  @astray += Int(got.receiver != got.note.to)
  @misread += Int(got.supposed != got.note.from)
  @by_pigeon += Int(got.by_pigeon)
  pair = (min(Int(got.receiver), Int(got.supposed)), max(Int(got.receiver), Int(got.supposed)))
  first = @beginnings.get_or_insert(pair, got)

  if got.is_new_love {
    @headline =
      "{got.receiver.title} falls for {got.supposed.title}. It began when {mishap(first)}."
    return @headline
  }

  if got.receiver is not :nonna or not got.note.tile.is_pink() { return none }
  @nonnas_pinks += 1
  if @nonnas_pinks != 1 and @nonnas_pinks % pinks_per_headline != 0 { return none }
  @headline = "Nonna has had {@nonnas_pinks.with_noun("pink tile", "pink tiles")}. She only wanted to dry her sheets."
  @headline
}

// The romance is between the receiver and the supposed sender, so this has to name them both.
fn mishap(got: Delivery) -> Text {
  (from, to, receiver) = (got.note.from.title, got.note.to.title, got.receiver.title)
  if got.supposed != got.note.from {
    "{receiver} mistook a tile from {from} for {got.supposed.title}'s"
  } else if got.receiver != got.note.to {
    arrival = if got.by_pigeon { "a pigeon gave {receiver}" } else { "{receiver} got" }
    "{arrival} a tile that {from} meant for {to}"
  } else {
    "{from} wrote to {to}"
  }
}

// This is short enough for the last frame's caption.
pub fn Gossip.last_word(self) -> Text {
  "The end. Tiles delivered: {@delivered.with_commas()}. To the wrong balcony: {@astray.with_commas()}."
}

pub fn Gossip.summary(self) -> Text {
  "{@delivered.with_commas()} delivered, {@astray.with_commas()} to the wrong balcony, "
    + "{@misread.with_commas()} put down to the wrong sender, {@by_pigeon.with_commas()} by pigeon."
}

// What's in each wall, by the color's first owner, with all the pink counted together.
pub fn account(season: Summer) -> Text {
  var text =
    "Wall of  Loves " + Resident.all.map(home => home.title.pad_start(6)).join("") + "  Pink\n"
  for owner in Resident.all {
    wall = season.yard.wall(owner)
    counts = Resident.all.map(home => wall.count(tile => tile.home == home and not tile.is_pink()))
    text.add(owner.title.pad_end(9) + (season.heart(owner).sweetheart?.title else "-").pad_end(6))
    for count in counts + [wall.count(tile => tile.is_pink())] {
      text.add((if count == 0 { "." } else { "{count}" }).pad_start(6))
    }

    text.push('\n')
  }

  text
}
