// One resident's mosaic wall: a grid of tiles around a window.
import ./cast { Resident }

pub const columns = 32
pub const rows = 12
pub const window_size = 6
pub const window_column = (columns - window_size) / 2
pub const window_row = (rows - window_size) / 2
pub const slot_count = columns * rows - window_size * window_size

// A place for a tile. Slots are numbered outward from the window, so a lower one is never farther.
pub type Slot = Int where 0 <= it < slot_count

// Columns are counted from the back of the house toward the courtyard.
pub data Cell { column: Int, row: Int }

// The cell of each slot.
pub const cells: List<Cell> = cells_from_window_outward()

const heart: List<Text> = [
  ".##.##.",
  "#######",
  "#######",
  ".#####.",
  "..###..",
  "...#...",
]

const heart_corner = Cell { column: 2, row: 3 }

// Returns how many columns and rows separate the cell from the window, which is (0, 0) inside it.
fn Cell.steps_to_window(self) -> (Int, Int) {
  (steps_outside(@column - window_column), steps_outside(@row - window_row))
}

fn steps_outside(offset: Int) -> Int { max(max(-offset, offset - window_size + 1), 0) }

// A row counts for more than a column, so that what's cemented spreads in an oval like the wall's.
fn Cell.remoteness(self) -> Int {
  (across, down) = @steps_to_window()
  2 * across * across + 5 * down * down
}

fn Cell.touches_window(self) -> Bool {
  (across, down) = @steps_to_window()
  across <= 1 and down <= 1
}

fn Cell.is_in_heart(self) -> Bool {
  row = heart.get(@row - heart_corner.row) else return false
  row.get(@column - heart_corner.column) == '#'
}

fn cells_from_window_outward() -> List<Cell> {
  grid = List.filled_by(columns * rows, at => Cell { column: at % columns, row: at / columns })
  grid.filter(cell => cell.remoteness() > 0).sorted_by(cell => cell.remoteness())
}

// A tile is known by where it was first set, so no two are the same.
pub data Tile { home: Resident, first_slot: Slot }

pub fn Tile.is_pink(self) -> Bool { cells[@first_slot].is_in_heart() }

pub type Wall { pub readonly slots: List<Tile?> }
  claim @slots.size == slot_count

// A new wall is all its owner's, with a border of bare plaster around the window.
pub fn Wall.new(owner: Resident) -> Wall {
  Wall { slots: List.filled_by(slot_count, slot => first_tile(owner, slot)) }
}

fn first_tile(home: Resident, slot: Slot) -> Tile? {
  if cells[slot].touches_window() { none } else { Tile { home, first_slot: slot } }
}

pub spec fn Wall.copies(self, tile: Tile) -> Int { @slots.count(held => held == tile) }

pub fn Wall.gaps(self) -> Int { @slots.count(held => held is none) }

pub fn Wall.has_room(self) -> Bool { @slots.any(held => held is none) }

pub fn Wall.count(self, is_wanted: fn(Tile) -> Bool) -> Int {
  @slots.count(held => held is some(tile) and is_wanted(tile))
}

// Takes the tile out of a slot, and leaves a gap.
pub fn Wall.pry(edit self, slot: Slot) -> Tile {
  require @slots[slot] is not none
  claim (old @slots)[slot] == result
  claim @slots == (old @slots).with_item_at(slot, none)
  claim every tile: Tile {
    @copies(tile) == (old self).copies(tile) - Int(tile == result)
  }

  @slots[slot].take() else never
}

// How far a slot is from the window, squared, as NOTES.md measures it. It's written apart from
// `remoteness`, which puts the slots in order, so that a slip there can't change it too.
fn window_distance(slot: Slot) -> Int {
  Cell { column, row } = cells[slot]
  across = column - column.clamp(13, 18)
  down = row - row.clamp(3, 8)
  2 * across * across + 5 * down * down
}

// The build works these out, since a proof can't run the sort that makes `cells`.
const window_distances: List<Int> = List.filled_by(slot_count, slot => window_distance(slot))
const slots_go_outward: Bool = window_distances.is_sorted()

// Sets the tile in the gap that's nearest the window, and returns that slot.
pub fn Wall.cement(edit self, tile: Tile) -> Slot {
  proved require @has_room()
  claim (old @slots)[result] is none
  claim every nearer in 0..result { (old @slots)[nearer] is not none }
  claim every gap in 0..slot_count {
    if (old @slots)[gap] is none { window_distances[result] <= window_distances[gap] }
  }

  claim @slots == (old @slots).with_item_at(result, tile)
  claim every other: Tile {
    @copies(other) == (old self).copies(other) + Int(other == tile)
  }

  prove slots_go_outward  // So the first gap is the nearest.
  slot = @slots.find_where(held => held is none) else never
  @slots[slot] = tile
  slot
}
