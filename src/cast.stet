// The twelve neighbors, and where they live.

pub const storeys = 6

// Storeys are counted down from the top one, which is 0.
pub type Storey = Int where 0 <= it < storeys
pub type House = west | east

// `color` is the glaze of a resident's wall, and `pink` is the shade of the heart that's set in it.
pub table Resident | title: Str | house: House | storey: Storey | color: u32 | pink: u32 {
  ada              | "Ada"      | :west        | 0              | 0x2456c4   | 0xff8fb8
  bruno            | "Bruno"    | :east        | 0              | 0xf6bd1f   | 0xff5c9e
  cleo             | "Cleo"     | :west        | 1              | 0x35a04a   | 0xffa6c9
  dario            | "Dario"    | :east        | 1              | 0xd9301f   | 0xffb8d2
  elio             | "Elio"     | :west        | 2              | 0xa3622d   | 0xff9ad5
  fede             | "Fede"     | :east        | 2              | 0x62bdf0   | 0xf7609f
  nonna            | "Nonna"    | :west        | 3              | 0x72889b   | 0xffadc0
  gilda            | "Gilda"    | :east        | 3              | 0xb2d235   | 0xfa6eb4
  uncle            | "Uncle"    | :west        | 4              | 0x7d3cb5   | 0xff85a8
  ines             | "Ines"     | :east        | 4              | 0x2b2a63   | 0xfc9fbf
  lupe             | "Lupe"     | :west        | 5              | 0xf5801e   | 0xffc2de
  milo             | "Milo"     | :east        | 5              | 0x14b8ad   | 0xff77ad
}

pub fn Resident.from_title(title: Str) -> Resident? {
  Resident.all.first_where(who => who.title == title)
}

// The neighbor on the same storey of the other house. The table lists each such pair together.
pub fn Resident.opposite(self) -> Resident {
  claim result.storey == @storey and result.house != @house

  Resident.all[Int(self) + if @house is :west { 1 } else { -1 }]
}

// A storey up or down is farther than straight across the courtyard.
pub fn Resident.distance_to(self, other: Resident) -> Int {
  2 * (@storey - other.storey).abs() + Int(@house != other.house)
}

test "no two residents share a balcony or a color" {
  one = each(Resident.all)
  other = each(Resident.all)
  if one == other { return }
  expect (one.house, one.storey) != (other.house, other.storey)
  expect one.color != other.color and one.pink != other.pink
}
