// A picture to paint on, with smooth-edged shapes, that can be saved as a PPM file.
import vectors

// In pixels, from the top left corner. The center of the first pixel is (0.5, 0.5).
pub type Point = vectors.Vec2<F64>

pub fn point(x: F64, y: F64) -> Point { vectors.vec2(x, y) }

// Written as 0xrrggbb.
pub type Color = u32

pub const black: Color = 0x000000
pub const white: Color = 0xffffff

// Returns the color that's `amount` of the way, from 0 to 1, from one color to another.
pub fn blend(from: Color, to: Color, amount: F64) -> Color {
  var color: Color = 0
  for shift in [16, 8, 0] {
    start = F64((from >> shift) & 0xff)
    level = start + (F64((to >> shift) & 0xff) - start) * amount
    color |= u32((level + 0.5).to_int_clamped(0, 255)) << shift
  }

  color
}

pub type Canvas { pub readonly width: Size, pub readonly height: Size, pixels: List<Color> }

pub fn Canvas.new(width: Size, height: Size) -> Canvas {
  Canvas { width, height, pixels: List.filled(width * height, black) }
}

pub fn Canvas.pixel(self, x: Int, y: Int) -> Color {
  require 0 <= x < @width, 0 <= y < @height

  @pixels[y * @width + x]
}

// Like every shape, a rectangle is cut off at the edges of the canvas.
pub fn Canvas.rect(
  edit self,
  left: Int,
  top: Int,
  width: Int,
  height: Int,
  color: Color,
  opacity: F64 = 1.0,
) {
  for y in max(top, 0)..min(top + height, @height) {
    for x in max(left, 0)..min(left + width, @width) { @paint(x, y, color, opacity) }
  }
}

// A line with round ends.
pub fn Canvas.stroke(edit self, from: Point, to: Point, thickness: F64, color: Color) {
  radius = thickness / 2.0
  margin = point(radius, radius)
  @fill(
    from.min(to) - margin,
    from.max(to) + margin,
    color,
    at => distance_to_segment(at, from, to) - radius,
  )
}

pub fn Canvas.disc(edit self, center: Point, radius: F64, color: Color) {
  @stroke(center, center, 2.0 * radius, color)
}

pub fn Canvas.oval(edit self, center: Point, radii: Point, color: Color) {
  @fill(center - radii, center + radii, color, at => {
    ((at - center).over(radii).length() - 1.0) * min(radii.x, radii.y)
  })
}

pub fn Canvas.polygon(edit self, corners: [Point], color: Color) {
  require corners.size >= 3

  var low = corners[0], high = corners[0]
  for corner in corners {
    low = low.min(corner)
    high = high.max(corner)
  }

  @fill(low, high, color, at => distance_to_polygon(at, corners))
}

// Paints the shape that lies between two corners. `distance` is to its edge, and negative inside.
fn Canvas.fill(edit self, low: Point, high: Point, color: Color, distance: fn(Point) -> F64) {
  for y in (low.y - 1.0).to_int_clamped(0, @height)..(high.y + 2.0).to_int_clamped(0, @height) {
    for x in (low.x - 1.0).to_int_clamped(0, @width)..(high.x + 2.0).to_int_clamped(0, @width) {
      coverage = 0.5 - distance(point(F64(x) + 0.5, F64(y) + 0.5))
      if coverage > 0.0 { @paint(x, y, color, coverage) }
    }
  }
}

fn Canvas.paint(edit self, x: Int, y: Int, color: Color, opacity: F64) {
  edit pixel = @pixels[y * @width + x]
  pixel = if opacity >= 1.0 { color } else { blend(pixel, color, opacity) }
}

fn distance_to_segment(at: Point, from: Point, to: Point) -> F64 {
  along = to - from
  if along.length_squared() == 0.0 { return (at - from).length() }
  share = ((at - from).dot(along) / along.length_squared()).clamp(0.0, 1.0)
  (at - from.mix(to, share)).length()
}

fn distance_to_polygon(at: Point, corners: [Point]) -> F64 {
  var nearest = F64.infinity(), is_inside = false
  for index, from in corners {
    to = corners[(index + 1) % corners.size]
    nearest = min(nearest, distance_to_segment(at, from, to))

    // A point is inside if a ray to its right crosses an odd number of edges.
    if (from.y > at.y) == (to.y > at.y) { continue }
    if at.x < from.mix(to, (at.y - from.y) / (to.y - from.y)).x { is_inside = not is_inside }
  }

  if is_inside { -nearest } else { nearest }
}

// Returns the contents of a binary PPM file.
pub fn Canvas.ppm(self) -> List<u8> {
  var bytes = concat(["P6\n{@width} {@height}\n255\n"])
  bytes.reserve(3 * @pixels.size)
  for color in @pixels { bytes.extend(color.be_bytes()[1..]) }
  bytes
}
