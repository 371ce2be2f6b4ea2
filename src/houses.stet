// Paints the two houses and their mosaics.
import splitmix
import ./canvas { Canvas, Color, black, blend, point, white }
import ./cast { House, Resident }
import ./layout { eaves, ground, house_back, house_front, left_of, house_point, tile_size }
import ./wall { Cell, Tile, Wall }

const stone: Color = 0xf3e6cb
const stone_shadow: Color = 0xcdb992
const plaster: Color = 0xe8dcc4
const terracotta: Color = 0xb9593a
const dark_wood: Color = 0x4a3028

// A tile keeps its shade wherever it goes. The lighter ones made a lattice in their first wall.
pub fn glaze(tile: Tile) -> Color {
  cell = wall.cells[tile.first_slot]
  is_lattice = (cell.column + cell.row) % 6 == 2 or (cell.column - cell.row).floor_mod(6) == 5
  color = if tile.is_pink() {
    tile.home.pink
  } else {
    blend(tile.home.color, white, if is_lattice { 0.2 } else { 0.0 })
  }

  firing = splitmix.mix(u64(Int(tile.home) * wall.slot_count + tile.first_slot)) % 12
  blend(color, black, F64(firing) / 100.0)
}

pub fn paint_tile(edit canvas: Canvas, left: Int, top: Int, tile: Tile) {
  color = glaze(tile)
  size = tile_size - 1
  canvas.rect(left, top, size, size, blend(color, black, 0.18))
  canvas.rect(left, top, size - 1, size - 1, color)
  canvas.rect(left + 1, top + 1, 3, 1, blend(color, white, 0.35))
}

// `dusk` goes from 0 in daylight to 1, when the windows are lit.
pub fn paint_flat(edit canvas: Canvas, owner: Resident, mosaic: Wall, dusk: F64) {
  left = left_of(owner.house, layout.wall_back, layout.wall_width)
  canvas.rect(left, layout.storey_top(owner.storey), layout.wall_width, layout.wall_height, plaster)
  for slot, held in mosaic.slots {
    (x, y) = layout.cell_corner(owner, wall.cells[slot])
    if held is some(tile) {
      paint_tile(edit canvas, x, y, tile)
    } else {
      canvas.rect(x + 1, y + 1, tile_size - 3, tile_size - 3, stone_shadow, 0.3)
    }
  }

  paint_window(edit canvas, owner, dusk)
}

// The curtains stay their owner's color, whatever becomes of the wall.
fn paint_window(edit canvas: Canvas, owner: Resident, dusk: F64) {
  size = wall.window_size * tile_size
  left = left_of(owner.house, layout.wall_back + wall.window_column * tile_size, size)
  top = layout.storey_top(owner.storey) + wall.window_row * tile_size
  canvas.rect(left, top, size - 1, size - 1, white)
  canvas.rect(left + 4, top + 4, size - 9, size - 11, blend(0x35435e, 0xffe9a8, dusk))
  canvas.rect(left + 28, top + 4, 3, size - 11, white)
  canvas.rect(left + 4, top + 22, size - 9, 2, white)

  center = point(F64(left) + 29.5, F64(top))
  for side in [-1.0, 1.0] {
    drape = [(25.5, 4.0), (3.0, 4.0), (9.0, 20.0), (21.0, 36.0), (17.0, 53.0), (25.5, 53.0)]
    canvas.polygon(drape.map(((x, y)) => center + point(side * x, y)), owner.color)
  }

  canvas.rect(left, top + size - 4, size - 1, 3, stone_shadow)
}

// Everything but the flats: the stonework, the roof and the arcade.
pub fn paint_house(edit canvas: Canvas, house: House) {
  size = house_front - house_back
  left = left_of(house, house_back, size)
  canvas.rect(left, eaves - 10, size, ground - eaves + 10, stone)
  canvas.rect(left_of(house, house_front - 3, 3), eaves - 10, 3, ground - eaves + 10, stone_shadow)
  for storey in 0..cast.storeys {
    ledge = layout.storey_top(storey) + layout.wall_height
    canvas.rect(left, ledge + 2, size, 4, white, 0.7)
    canvas.rect(left, ledge + 6, size, 2, stone_shadow)
  }

  paint_roof(edit canvas, house)
  for arch in 0..5 {
    inward = house_back + 42 + arch * 64
    for (radius, color) in [(22, stone_shadow), (18, dark_wood)] {
      canvas.disc(house_point(house, inward, ground - 38), F64(radius), color)
      canvas.rect(left_of(house, inward - radius, 2 * radius), ground - 38, 2 * radius, 38, color)
    }
  }
}

fn paint_roof(edit canvas: Canvas, house: House) {
  canvas.rect(left_of(house, 70, 26), 30, 26, 40, stone_shadow)
  canvas.rect(left_of(house, 66, 34), 26, 34, 6, terracotta)
  for course in 0..4 {
    y = eaves - 17 - course * 10
    for inward in house_back + 7 * course..=house_front + 10 - 7 * course by 14 {
      canvas.oval(
        house_point(house, inward, y + 2),
        point(8.0, 8.0),
        blend(terracotta, black, 0.35),
      )
      canvas.oval(
        house_point(house, inward, y),
        point(7.0, 8.0),
        blend(terracotta, white, 0.06 * F64((inward + course) % 3)),
      )
    }
  }
}
