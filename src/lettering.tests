import ./canvas { white }

fn stamp(text: Str) -> Canvas {
  var paper = Canvas(width(text), height)
  write(edit paper, 0, 0, text, white)
  paper
}

test "every character looks different, and small letters look like capitals" {
  stamps = characters.char_list().map(character => stamp("{character}").ppm())
  expect Set.of(stamps).size == characters.size
  expect stamp("Nonna") == stamp("NONNA")
}
