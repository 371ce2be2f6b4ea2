// How much white there is on a black canvas, in pixels.
fn painted_area(canvas: Canvas) -> F64 {
  F64(canvas.pixels.sum(color => Int(color & 0xff))) / 255.0
}

expect blend(0x102030, 0xffffff, 0.0) == 0x102030
expect blend(0x102030, 0x304050, 0.5) == 0x203040

test "a PPM file has a header, and then red, green and blue for each pixel, row by row" {
  var canvas = Canvas(2, 2)
  canvas.rect(1, 0, 1, 1, 0x010203)
  expect canvas.ppm() == concat(["P6\n2 2\n255\n", [0, 0, 0, 1, 2, 3, 0, 0, 0, 0, 0, 0]])
}

test "each shape covers its area" {
  var disc = Canvas(40, 40), oval = Canvas(40, 40), stroke = Canvas(40, 40), arrow = Canvas(40, 40)
  disc.disc(point(20.0, 20.0), 10.0, white)
  oval.oval(point(20.0, 20.0), point(15.0, 8.0), white)
  stroke.stroke(point(5.0, 5.0), point(23.0, 29.0), 4.0, white)
  arrow.polygon([point(5.0, 5.0), point(35.0, 20.0), point(5.0, 35.0), point(15.0, 20.0)], white)
  for (canvas, area) in [(disc, 314.2), (oval, 377.0), (stroke, 132.6), (arrow, 300.0)] {
    expect (painted_area(canvas) - area).abs() < 3.0
  }
}

test "shapes are cut off at the edges, and don't wrap round" (x: i8, y: i8) {
  var canvas = Canvas(8, 8)
  canvas.rect(x, y, 3, 3, white)
  canvas.disc(point(F64(x) + 1.5, F64(y) + 1.5), 0.5, white)
  for row in 0..8 {
    for column in 0..8 {
      is_inside = 0 <= column - x < 3 and 0 <= row - y < 3
      expect canvas.pixel(column, row) == if is_inside { white } else { black }
    }
  }
}
