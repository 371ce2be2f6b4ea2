// Capital letters, five dots wide and seven high.
import ./canvas { Canvas, Color }

const dot_size = 2
const columns = 6  // This includes the gap after each letter.
const rows = 7

pub const height = rows * dot_size

const characters = "ABCDEFGHIJKLMNOPQRSTUVWXYZ0123456789.,:'- "
const characters_per_band = 14

const bands: List<Text> = [
  ".###. ####. .###. ####. ##### ##### .###. #...# .###. ..### #...# #.... #...# #...# ",
  "#...# #...# #...# #...# #.... #.... #...# #...# ..#.. ...#. #..#. #.... ##.## ##..# ",
  "#...# #...# #.... #...# #.... #.... #.... #...# ..#.. ...#. #.#.. #.... #.#.# ##..# ",
  "##### ####. #.... #...# ####. ####. #.### ##### ..#.. ...#. ##... #.... #.#.# #.#.# ",
  "#...# #...# #.... #...# #.... #.... #...# #...# ..#.. ...#. #.#.. #.... #...# #..## ",
  "#...# #...# #...# #...# #.... #.... #...# #...# ..#.. #..#. #..#. #.... #...# #..## ",
  "#...# ####. .###. ####. ##### #.... .###. #...# .###. .##.. #...# ##### #...# #...# ",
  ".###. ####. .###. ####. .#### ##### #...# #...# #...# #...# #...# ##### .###. ..#.. ",
  "#...# #...# #...# #...# #.... ..#.. #...# #...# #...# #...# #...# ....# #...# .##.. ",
  "#...# #...# #...# #...# #.... ..#.. #...# #...# #...# .#.#. .#.#. ...#. #..## ..#.. ",
  "#...# ####. #...# ####. .###. ..#.. #...# #...# #.#.# ..#.. ..#.. ..#.. #.#.# ..#.. ",
  "#...# #.... #.#.# #.#.. ....# ..#.. #...# #...# #.#.# .#.#. ..#.. .#... ##..# ..#.. ",
  "#...# #.... #..#. #..#. ....# ..#.. #...# .#.#. ##.## #...# ..#.. #.... #...# ..#.. ",
  ".###. #.... .##.# #...# ####. ..#.. .###. ..#.. #...# #...# ..#.. ##### .###. .###. ",
  ".###. ####. ...#. ##### .###. ##### .###. .###. ..... ..... ..... ..#.. ..... ..... ",
  "#...# ....# ..##. #.... #.... ....# #...# #...# ..... ..... ..... ..#.. ..... ..... ",
  "....# ....# .#.#. ####. #.... ...#. #...# #...# ..... ..... ..#.. .#... ..... ..... ",
  "...#. .###. #..#. ....# ####. ..#.. .###. .#### ..... ..... ..... ..... .###. ..... ",
  "..#.. ....# ##### ....# #...# .#... #...# ....# ..... ..#.. ..... ..... ..... ..... ",
  ".#... ....# ...#. #...# #...# .#... #...# ....# .##.. ..#.. ..#.. ..... ..... ..... ",
  "##### ####. ...#. .###. .###. .#... .###. .###. .##.. .#... ..... ..... ..... ..... ",
]

pub fn width(text: Str) -> Int { text.size * columns * dot_size }

pub fn write(edit canvas: Canvas, left: Int, top: Int, text: Str, color: Color) {
  for position, character in text.upper_ascii().bytes {
    index = characters.bytes.find(character) else panic("there's no letter for {Char(character)}")
    for row in 0..rows {
      dots = bands[index / characters_per_band * rows + row]
      for column in 0..columns {
        if dots[index % characters_per_band * columns + column] != '#' { continue }
        x = left + (position * columns + column) * dot_size
        canvas.rect(x, top + row * dot_size, dot_size, dot_size, color)
      }
    }
  }
}
