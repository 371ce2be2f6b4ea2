// Paints the residents on their balconies.
import ./canvas { Canvas, Color, Point, black, blend, point, white }
import ./cast { Resident }
import ./layout { balcony_front, house_front, left_of, house_point }
import ./lettering
import ./rigging { LoopId }
import ./summer { Summer }

const iron: Color = 0x3a3038

type Hairstyle = short | long | bun | bald | quiff

data Looks {
  skin: Color,
  hair: Color,
  style: Hairstyle,
  girth: F64 = 12.0,
  has_glasses: Bool = false,
}

table looks(resident: Resident) -> Looks {
  :ada   => Looks { skin: 0xf3c9a5, hair: 0x7a3418, style: :long }
  :bruno => Looks { skin: 0xb87a52, hair: 0x24191a, style: :short, girth: 14.0 }
  :cleo  => Looks { skin: 0x8a5637, hair: 0x1c1416, style: :bun }
  :dario => Looks { skin: 0xe9b68c, hair: 0x15121c, style: :quiff }
  :elio  => Looks { skin: 0xf6d2b4, hair: 0xd07a24, style: :short }
  :fede  => Looks { skin: 0xd9a070, hair: 0x4d2c18, style: :short }
  :nonna => Looks { skin: 0xefc6a8, hair: 0xf4f2f0, style: :bun, girth: 15.0, has_glasses: true }
  :gilda => Looks { skin: 0xf6d2b4, hair: 0xe8bd4a, style: :long }
  :uncle => Looks { skin: 0xeab08e, hair: 0x5a4a44, style: :bald, girth: 24.0 }
  :ines  => Looks { skin: 0xc68a5e, hair: 0x1c1416, style: :long }
  :lupe  => Looks { skin: 0xa96c45, hair: 0x3a2014, style: :bun }
  :milo  => Looks { skin: 0x7a4a30, hair: 0x15121c, style: :short }
}

pub fn paint_balcony(edit canvas: Canvas, season: Summer, owner: Resident) {
  house = owner.house
  floor = layout.balcony_floor(owner)
  for stripe in 0..6 {
    color = if stripe % 2 == 0 { owner.color } else { white }
    canvas.rect(left_of(house, house_front + 10 * stripe, 10), floor - 111, 10, 9, color)
    canvas.disc(house_point(house, house_front + 10 * stripe + 5, floor - 102), 5.0, color)
  }

  for loop_id in season.yard.rig.loops_of(owner) {
    canvas.stroke(
      house_point(house, balcony_front, floor),
      layout.pulley(season.yard.rig, owner, loop_id),
      3.0,
      iron,
    )
  }

  paint_resident(edit canvas, season, owner)

  size = balcony_front - house_front
  left = left_of(house, house_front, size)
  canvas.rect(left, floor - 26, size, 26, owner.color)
  canvas.rect(left_of(house, house_front, size + 4), floor - 29, size + 4, 3, iron)
  canvas.rect(left_of(house, house_front, size + 4), floor, size + 4, 7, 0xcdb992)

  name_left = left + (size - lettering.width(owner.title)) / 2 + 1
  name_top = floor - 13 - lettering.height / 2
  lettering.write(
    edit canvas,
    name_left + 1,
    name_top + 1,
    owner.title,
    blend(owner.color, black, 0.6),
  )
  lettering.write(edit canvas, name_left, name_top, owner.title, white)
}

// Where a resident stands. `facing` is 1 toward the east, and a hauler leans that way.
data Pose { facing: F64, hauled: LoopId?, waist: Point, head: Point }

fn Pose.new(season: Summer, who: Resident) -> Pose {
  facing = if who.house is :west { 1.0 } else { -1.0 }
  hauled = season.yard.rig.loop_ids().first_where(loop_id => season.hauler(loop_id) == who)
  waist = house_point(who.house, house_front + 34, layout.balcony_floor(who) - 26)
  lean = if hauled is none { 0.0 } else { 3.0 * facing }
  Pose { facing, hauled, waist, head: waist + point(lean, -38.0) }
}

fn paint_resident(edit canvas: Canvas, season: Summer, who: Resident) {
  look = looks(who)
  Pose { facing, hauled, waist, head } = Pose(season, who)

  if look.style is :long {
    canvas.oval(head + point(-3.0 * facing, 6.0), point(12.0, 17.0), look.hair)
  }

  canvas.oval(waist + point(0.0, -4.0), point(look.girth, 24.0), blend(who.color, white, 0.3))
  paint_head(edit canvas, head, facing, look)

  // A hauler goes hand over hand. Anyone else leans on the rail.
  for arm in [0, 1] {
    shoulder = waist + point(facing * (F64(arm) - 0.5) * 1.4 * look.girth, -19.0)
    hand = if hauled is some(loop_id) {
      is_upper = (season.tick / 2 + arm) % 2 == 0
      layout.pulley(season.yard.rig, who, loop_id)
        + point(-11.0 * facing, if is_upper { -6.0 } else { 6.0 })
    } else {
      shoulder + point(5.0 * facing, 14.0)
    }

    canvas.stroke(shoulder, hand, 4.5, look.skin)
  }
}

fn paint_head(edit canvas: Canvas, head: Point, facing: F64, look: Looks) {
  ahead = point(facing, 0.0)
  down = point(0.0, 1.0)
  match look.style {
    :bald => canvas.oval(head - ahead * 3.0, point(11.0, 5.0), look.hair)
    :bun => canvas.disc(head - ahead * 6.0 - down * 14.0, 6.0, look.hair)
    :quiff => canvas.oval(head + ahead * 6.0 - down * 13.0, point(10.0, 5.0), look.hair)
    :short | :long => {}
  }

  if look.style is not :bald {
    canvas.disc(head - ahead * 1.5 - down * 3.0, 11.5, look.hair)
  }

  // The outline keeps a face from melting into the sunset.
  face = point(10.0, if look.style is :bald { 12.0 } else { 10.0 })
  canvas.oval(head + ahead, face + point(1.0, 1.0), blend(look.skin, iron, 0.5))
  canvas.oval(head + ahead, face, look.skin)
  canvas.disc(head - ahead * 3.0 + down * 3.5, 2.6, blend(look.skin, 0xf0506a, 0.4))
  canvas.oval(head + ahead * 3.5 + down * 5.0, point(3.4, 2.4), 0x8c2830)
  canvas.oval(head + ahead * 3.5 + down * 3.2, point(3.8, 2.0), look.skin)
  for offset in [-0.5, 7.0] {
    eye = head + ahead * offset - down * 1.5
    if look.has_glasses {
      canvas.disc(eye, 4.0, iron)
      canvas.disc(eye, 3.0, white)
    }

    canvas.disc(eye, 1.4, black)
  }

  if look.style is :bald | :quiff {
    thickness = if look.style is :bald { 2.6 } else { 1.0 }
    canvas.oval(head + ahead * 4.0 + down * 3.2, point(7.0, thickness), look.hair)
  }
}

pub fn paint_daydreams(edit canvas: Canvas, season: Summer) {
  for who in Resident.all { paint_daydream(edit canvas, season, who) }
}

// A thought bubble, with a heart in the sweetheart's color.
fn paint_daydream(edit canvas: Canvas, season: Summer, who: Resident) {
  color = season.heart(who).sweetheart?.color else return
  Pose { facing, head, .. } = Pose(season, who)
  center = head + point(29.0 * facing, -20.0)
  canvas.disc(center + point(-14.0 * facing, 11.0), 2.5, white)
  canvas.disc(center, 13.0, white)
  for side in [-1.0, 1.0] { canvas.disc(center + point(4.2 * side, -2.5), 5.0, color) }
  canvas.polygon(
    [
      center + point(-8.2, 0.6),
      center + point(0.0, -1.0),
      center + point(8.2, 0.6),
      center + point(0.0, 9.5),
    ],
    color,
  )
}
