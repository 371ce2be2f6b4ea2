// Paints the pigeons.
import ./canvas { Canvas, Color, Point, black, blend, point }
import ./cast { House }
import ./courtyard { Bird }
import ./layout { balcony_front, house_front, house_point }
import ./pigeon { Perch }
import ./ropes
import ./summer { Summer }

fn perch_point(season: Summer, perch: Perch) -> Point {
  match perch {
    // The pigeons take the two roofs in turn, each farther back than the last.
    :roof(bird) =>
      house_point(House.all[bird % 2], house_front - 40 - 50 * (bird / 2), layout.eaves - 55)
    :peg(loop_id, peg) =>
      layout.on_rope(season.yard.rig, loop_id, season.yard.loop(loop_id).place(peg))
    :balcony(owner) =>
      house_point(owner.house, balcony_front - 14, layout.balcony_floor(owner) - 29)
  }
}

pub fn paint_pigeon(edit canvas: Canvas, season: Summer, bird: Bird) {
  flight = season.flights[bird]
  from = perch_point(season, flight.from)
  to = perch_point(season, flight.to)
  is_flying = flight.from != flight.to
  share = F64(flight.elapsed) / F64(pigeon.flight_ticks)

  // A flight curves out through the middle of the courtyard, and so keeps clear of the walls.
  middle = if is_flying { point(F64(layout.width / 2), min(from.y, to.y) - 30.0) } else { from }
  body = from.mix(middle, share).mix(middle.mix(to, share), share) + point(0.0, -8.0)
  heading = if is_flying {
    middle.mix(to, share).x - from.mix(middle, share).x
  } else {
    F64(layout.width / 2) - from.x
  }

  ahead = point(if heading < 0.0 { -1.0 } else { 1.0 }, 0.0)
  up = point(0.0, -1.0)
  feathers: Color = if bird % 2 == 0 { 0x8b93a7 } else { 0xd9d2cc }
  wing = blend(feathers, black, 0.3)

  canvas.polygon([body, body - ahead * 19.0 + up * 3.0, body - ahead * 18.0 - up * 3.0], wing)
  canvas.oval(body, point(11.0, 7.0), feathers)
  canvas.disc(body + ahead * 7.0 + up * 3.0, 4.2, 0x4f9a8c)
  head = body + ahead * 9.0 + up * 8.0
  canvas.stroke(head, head + ahead * 6.5 - up, 2.0, 0xe9913a)
  canvas.disc(head, 4.2, feathers)
  canvas.disc(head + ahead + up, 1.0, black)
  if is_flying {
    tip = body - ahead * 7.0 + up * if flight.elapsed % 4 < 2 { 22.0 } else { -17.0 }
    canvas.polygon([body + ahead * 5.0, body - ahead * 7.0, tip], wing)
  } else {
    canvas.oval(body - ahead * 3.0, point(7.5, 4.0), wing)
  }

  if season.yard.note_on(:beak(bird)) is some(note) {
    ropes.paint_loose_tile(edit canvas, head + ahead * 10.0 - up * 5.0, note.tile)
  }
}
