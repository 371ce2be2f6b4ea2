// Paints one frame of the summer, from the back to the front.
import ./birds
import ./canvas { Canvas, blend, point, white }
import ./cast { House, Resident }
import ./houses
import ./layout { ground, height, width }
import ./lettering
import ./people
import ./ropes
import ./summer { Summer }

// `progress` goes from 0 to 1 over the summer, and the light goes from morning to sunset with it.
pub fn paint(season: Summer, progress: F64, date: Str, caption: Str) -> Canvas {
  var canvas = Canvas(width, height)
  dusk = progress.powi(4)
  paint_sky(edit canvas, progress, dusk)
  paint_town(edit canvas, dusk)
  for house in House.all { houses.paint_house(edit canvas, house) }
  for owner in Resident.all {
    houses.paint_flat(edit canvas, owner, season.yard.wall(owner), dusk)
  }

  for owner in Resident.all { people.paint_balcony(edit canvas, season, owner) }
  people.paint_daydreams(edit canvas, season)
  ropes.paint(edit canvas, season.yard, season.tick)

  // Thought bubbles are behind the washing, which may hide one as it passes. But a garment whose
  // sunny spot is at a balcony would hide one for most of the summer, and in the last frame. So
  // then they're painted again, in front. The first coat still counts, since it shows through their
  // soft edges.
  if season.yard.rig.washing.any(item => item.is_at_balcony()) {
    people.paint_daydreams(edit canvas, season)
  }

  for bird in 0..season.flights.size { birds.paint_pigeon(edit canvas, season, bird) }
  paint_caption(edit canvas, date, caption)
  canvas
}

fn paint_caption(edit canvas: Canvas, date: Str, caption: Str) {
  canvas.rect(0, height - 33, width, 33, 0x33262b)
  top = height - 23
  lettering.write(edit canvas, 14, top, date, 0xffa6c9)
  lettering.write(edit canvas, 14 + lettering.width(date) + 20, top, caption, 0xfff4e0)
}

fn paint_sky(edit canvas: Canvas, progress: F64, dusk: F64) {
  zenith = blend(0x8cc6ec, 0x6f83c4, dusk)
  midway = blend(0xbfe0ee, 0xcfa6c8, dusk)
  horizon = blend(0xeef6ee, 0xffd9a0, dusk)
  for y in 0..ground {
    depth = 2.0 * F64(y) / F64(ground)
    color = if depth < 1.0 {
      blend(zenith, midway, depth)
    } else {
      blend(midway, horizon, depth - 1.0)
    }

    canvas.rect(0, y, width, 1, color)
  }

  sun = point(560.0 + 150.0 * progress, 60.0 + 810.0 * progress * progress)
  canvas.disc(sun, 34.0, blend(0xfffbe0, 0xfff0b8, dusk))
  for (x, y) in [(330.0, 44.0), (700.0, 84.0), (960.0, 34.0)] {
    cloud = point(x + 140.0 * progress, y)
    for (offset, radius) in [(-34.0, 11.0), (-12.0, 19.0), (14.0, 15.0), (36.0, 10.0)] {
      puff = cloud + point(offset, -radius / 2.0)
      canvas.oval(puff, point(1.6 * radius, radius), blend(white, 0xf6d5d0, dusk))
    }
  }
}

// The rest of the town, in the haze between the houses, and the courtyard's paving.
fn paint_town(edit canvas: Canvas, dusk: F64) {
  haze = blend(0xcfdfdf, 0xe3b99c, dusk)
  for block, tall in [62, 88, 54, 132, 70, 96, 48, 58, 84, 66, 104, 60] {
    canvas.rect(340 + 50 * block, ground - tall, 50, tall, haze)
  }

  canvas.disc(point(515.0, F64(ground - 132)), 25.0, haze)
  canvas.stroke(point(515.0, F64(ground - 170)), point(515.0, F64(ground - 150)), 3.0, haze)
  canvas.rect(0, ground, width, height - ground, 0xa58f74)
  for row in 0..3 {
    for x in -12 * (row % 2)..width by 24 { canvas.rect(x, ground + 1 + 8 * row, 22, 7, 0xc9b595) }
  }
}
