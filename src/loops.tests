type Length = Int where 1 <= it <= 9

fn picture(the_loop: Loop, strand: Strand) -> Text {
  var text = ""
  for spot in 0..the_loop.length {
    text.add(match the_loop.pegs[the_loop.peg_at(Place { strand, spot })] {
      :bare => "-"
      :note(_) => "n"
      :laundry(_) => "U"
    })
  }

  text
}

test "hauling a note across drags the underpants the other way, and round the pulley" {
  var the_loop = Loop(4)
  note = Note { tile: Tile { home: :ada, first_slot: 40 }, from: :ada, to: :bruno }
  the_loop.hang(the_loop.peg_at(Place { strand: :upper, spot: 0 }), :note(note))
  the_loop.hang(the_loop.peg_at(Place { strand: :lower, spot: 2 }), :laundry(:underpants))

  for (upper, lower) in [("-n--", "-U--"), ("--n-", "U---"), ("U--n", "----")] {
    the_loop.haul(:out)
    expect (picture(the_loop, :upper), picture(the_loop, :lower)) == (upper, lower)
  }

  expect the_loop.unpeg(the_loop.peg_at(Place { strand: :upper, spot: 3 })) == note
  expect picture(the_loop, :upper) == "U---"
}

// The model is two rows of pegs, which pass a peg to each other at each end.
test "the pegs move as two rows of beads would" (length: Length, ways: List<Way>) {
  var the_loop = Loop(length)
  var upper = List.filled_by(length, spot => the_loop.peg_at(Place { strand: :upper, spot }))
  var lower = List.filled_by(length, spot => the_loop.peg_at(Place { strand: :lower, spot }))
  for way in ways {
    the_loop.haul(way)
    if way is :out {
      upper.insert(0, lower.remove(0))
      lower.push(upper.remove(length))
    } else {
      lower.insert(0, upper.remove(0))
      upper.push(lower.remove(length))
    }

    for spot in 0..length {
      expect the_loop.place(upper[spot]) == Place { strand: :upper, spot }
      expect the_loop.place(lower[spot]) == Place { strand: :lower, spot }
    }
  }
}

test "any peg can be hauled straight to any spot" {
  var the_loop = Loop(5), hauls = 0
  peg = each(0..10)
  spot = each(0..5)
  distance = (the_loop.place(peg).spot - spot).abs()
  while the_loop.way_to(peg, spot) is some(way) {
    the_loop.haul(way)
    hauls += 1
  }

  expect the_loop.place(peg).spot == spot and hauls == distance
}
