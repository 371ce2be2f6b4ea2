// Pegs a note at the sender's balcony on the upper strand, and books a turn to haul it at once.
fn Summer.post(edit self, from: Resident, to: Resident) {
  route = letters.route(from, to)
  peg = @yard.line(route.on).peg_at(Place { strand: :upper, spot: route.from_spot })
  @yard.send(from, 40, to, route.on, peg)
  @queues[Int(route.on)].waiting.push(Turn { who: from, peg, spot: route.to_spot, not_before: 0 })
}

// Works one loop, while nobody writes or tends their washing.
fn Summer.work_for(edit self, rope: Loop, ticks: Int) -> List<Delivery> {
  var deliveries = List<Delivery>()
  for _ in 0..ticks { deliveries.append(@work(rope)) }
  deliveries
}

test "Ada hauls her note to Bruno, and so delivers his to Cleo, who thinks it's from Ada" {
  var summer = Summer(1)
  summer.post(:ada, :bruno)
  summer.post(:bruno, :ada)
  deliveries = summer.work_for(:attic, 100)
  expect deliveries.map(got => (got.note.from, got.receiver, got.supposed))
    == [(:ada, :bruno, :ada), (:bruno, :cleo, :ada)]
  expect summer.yard.wall(:cleo).slots[0] == Tile { home: :bruno, first_slot: 40 }
  expect summer.heart(:cleo).owed == [:ada] and summer.heart(:cleo).fondness_for(:ada) > 0
}

test "a note that arrives beside the underpants is put down to the uncle" {
  var summer = Summer(1)
  for _ in 0..7 { summer.yard.haul(:middle, :out) }  // They're now two spots from Ines's pulley.
  summer.post(:ines, :gilda)
  deliveries = summer.work_for(:middle, 100)
  expect deliveries.map(got => (got.note.from, got.receiver, got.supposed))
    == [(:ines, :gilda, :uncle)]
}

test "a note stays on the line if the wall it reaches is full" {
  var summer = Summer(1)
  for slot in 100..128 {
    summer.yard.send(:ada, slot, :bruno, :attic, 0)
    _ = summer.yard.receive(:bruno, :peg(:attic, 0))
  }

  summer.post(:ada, :bruno)
  expect summer.work_for(:attic, 100).is_empty()
  expect summer.yard.line(:attic).pegs[0] is :note(_)
}

test "in a tick, a loop moves by at most one spot, and only if someone has hold of it" (seed: u8) {
  var summer = Summer(seed)
  for _ in 0..2 * ticks_per_day {
    before = Loop.all.map(rope => summer.yard.line(rope).place(0).spot)
    places = Loop.all.map(rope => summer.yard.line(rope).place(0))
    _ = summer.step()
    for at, rope in Loop.all {
      now = summer.yard.line(rope).place(0)
      expect (now.spot - before[at]).abs() <= 1
      expect now == places[at] or summer.hauler(rope) is some(who) and rope.stops().has(who)
    }
  }
}

test "every tile that's received is answered, in order, to its supposed sender" {
  var summer = Summer(each(1..4))
  var expected = Resident.all.map(_ => List<Resident>())
  var replies = 0
  for _ in 0..20 * ticks_per_day {
    before = Set.of(notes_out(summer))
    for got in summer.step() { expected[Int(got.receiver)].push(got.supposed) }
    for note in notes_out(summer) {
      if before.has(note) or expected[Int(note.from)].is_empty() { continue }
      expect note.to == expected[Int(note.from)].remove(0)
      replies += 1
    }
  }

  expect summer.hearts.map(heart => heart.owed) == expected and replies > 300
}

fn notes_out(summer: Summer) -> List<Note> {
  summer.yard.lines.flat_map(line => {
    line.pegs.filter_map(load => if load is :note(note) { note } else { none })
  }) + summer.yard.beaks.filter_map(held => held)
}

test "a pigeon's note is delivered with no hauler to blame" {
  var summer = Summer(1)
  summer.post(:ada, :bruno)
  summer.flights[0] = pigeon.Flight { from: :roof(:west), to: :peg(:attic, 0), elapsed: 0 }
  var deliveries = List<Delivery>()
  for _ in 0..2 * pigeon.flight_ticks {
    deliveries.extend(summer.fly(:gray).map(got => [got]) else [])
  }

  [got] = deliveries else panic("expected one delivery")
  expect got.by_pigeon and got.note.from == :ada
  expect summer.yard.wall(got.receiver).slots[0] == got.note.tile
  expect summer.queues[0].waiting.is_empty()  // Ada has nothing left to haul.
}

type Ticks = Int where 0 <= it <= 10 * ticks_per_day

// The model is only a list of who has each tile.
test "in the end, each tile is with the last person who received it" (seed: Int, ticks: Ticks) {
  var summer = Summer(seed), holders = Map<Tile, Resident>()
  for owner in Resident.all {
    for tile in summer.yard.wall(owner).slots.filter_map(held => held) { holders[tile] = owner }
  }

  deliveries = List.filled_by(ticks, _ => summer.step()).flat_map(batch => batch) + summer.end()
  for got in deliveries {
    expect holders.get(got.note.tile) == got.note.from
    holders[got.note.tile] = got.receiver
  }

  expect notes_out(summer).is_empty()
  for owner in Resident.all {
    for tile in summer.yard.wall(owner).slots.filter_map(held => held) {
      expect holders.swap_remove(tile) == owner
    }
  }

  expect holders.is_empty()
}

test "on the last evening, all the washing is hauled back into the sun, however it was left" {
  var summer = Summer(1)
  rope = each(Loop.all)
  for _ in 0..each(0..2 * rope.length()) { summer.yard.haul(rope, :out) }

  _ = summer.end()
  for item in rigging.washing {
    expect summer.yard.line(item.on).place(item.peg()).spot == item.sunny_spot
  }
}

test "a last note for a full wall goes across the way" {
  var summer = Summer(1)
  for slot in 100..128 {
    summer.yard.send(:ada, slot, :cleo, :attic, 0)
    _ = summer.yard.receive(:cleo, :peg(:attic, 0))
  }

  summer.post(:ada, :cleo)
  summer.post(:lupe, :milo)
  expect summer.end().map(got => got.receiver) == [:dario, :milo]
}

// These are tendencies and not laws, so they're tried on fixed seeds, with room to spare.
test "sixty days tell the story in the brief" {
  var summer = Summer(each(1..=12)), first_loves = Map<Resident, Int>()
  for _ in 0..60 * ticks_per_day {
    for got in summer.step() {
      if got.is_new_love {
        _ = first_loves.get_or_insert(got.receiver, summer.tick / ticks_per_day)
      }
    }
  }

  _ = summer.end()

  // Romance reaches all seven who are free, but not at once.
  days = first_loves.values()
  expect days.size == 7 and days[0] >= 2 and days[6] - days[0] >= 7

  for (one, other) in [
    (Resident.ada, Resident.bruno),
    (:bruno, :ada),
    (:lupe, :milo),
    (:milo, :lupe),
  ] {
    wall = summer.yard.wall(one)
    expect wall.count(tile => tile.home == other) > max(wall.count(tile => tile.home == one), 130)
  }

  confetti = Resident.all.map(home => summer.yard.wall(:dario).count(tile => tile.home == home))
  expect confetti.all(count => count < 150) and confetti.count(count => count > 0) >= 10

  pinks = summer.yard.wall(:nonna).slots.filter_map(held => held).filter(tile => tile.is_pink())
  expect pinks.size > 110 and Set.of(pinks.map(tile => tile.home)).size >= 10
  expect summer.yard.wall(:nonna).slots[..60].count(held => held?.is_pink() == true) >= 55
}
