import ./samples { usual_summer }

test "a resident daydreams in their sweetheart's color, and only if they have one" {
  var canvas = Canvas(layout.width, layout.height)
  season = usual_summer(1)
  for owner in Resident.all { paint_balcony(edit canvas, season, owner) }
  paint_daydreams(edit canvas, season)
  expect canvas.pixel(411, layout.balcony_floor(:ada) - 83) == Resident.bruno.color
  expect canvas.pixel(411, layout.balcony_floor(:cleo) - 83) == black
}
