type Length = Int where 1 <= it <= 9

fn picture(line: Line, strand: Strand) -> Text {
  var text = ""
  for spot in 0..line.length {
    text.add(match line.pegs[line.peg_at(Place { strand, spot })] {
      :bare => "-"
      :note(_) => "n"
      :laundry(_) => "U"
    })
  }

  text
}

test "hauling a note across drags the underpants the other way, and round the pulley" {
  var line = Line(4)
  note = Note { tile: Tile { home: :ada, first_slot: 40 }, from: :ada, to: :bruno }
  line.hang(line.peg_at(Place { strand: :upper, spot: 0 }), :note(note))
  line.hang(line.peg_at(Place { strand: :lower, spot: 2 }), :laundry(:underpants))

  for (upper, lower) in [("-n--", "-U--"), ("--n-", "U---"), ("U--n", "----")] {
    line.haul(:out)
    expect (picture(line, :upper), picture(line, :lower)) == (upper, lower)
  }

  expect line.unpeg(line.peg_at(Place { strand: :upper, spot: 3 })) == note
  expect picture(line, :upper) == "U---"
}

// The model is two rows of pegs, which pass a peg to each other at each end.
test "the pegs move as two rows of beads would" (length: Length, ways: List<Way>) {
  var line = Line(length)
  var upper = List.filled_by(length, spot => line.peg_at(Place { strand: :upper, spot }))
  var lower = List.filled_by(length, spot => line.peg_at(Place { strand: :lower, spot }))
  for way in ways {
    line.haul(way)
    if way is :out {
      upper.insert(0, lower.remove(0))
      lower.push(upper.remove(length))
    } else {
      lower.insert(0, upper.remove(0))
      upper.push(lower.remove(length))
    }

    for spot in 0..length {
      expect line.place(upper[spot]) == Place { strand: :upper, spot }
      expect line.place(lower[spot]) == Place { strand: :lower, spot }
    }
  }
}

test "any peg can be hauled straight to any spot" {
  var line = Line(5), hauls = 0
  peg = each(0..10)
  spot = each(0..5)
  distance = (line.place(peg).spot - spot).abs()
  while line.way_to(peg, spot) is some(way) {
    line.haul(way)
    hauls += 1
  }

  expect line.place(peg).spot == spot and hauls == distance
}
