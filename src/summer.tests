import ./samples { attic, middle, usual_loops, usual_summer }

// Pegs a note at the sender's balcony on the upper strand, and books a turn to haul it at once.
fn Summer.post(edit self, from: Resident, to: Resident) {
  route = letters.route(@yard.rig, from, to) else panic("the sender is on no loop")
  peg = @yard.loop(route.on).peg_at(Place { strand: :upper, spot: route.from_spot })
  @yard.send(from, 40, to, route.on, peg)
  @queues[route.on].book(Turn { who: from, peg, spot: route.to_spot })
}

// Works one loop, while nobody writes or tends their washing.
fn Summer.work_for(edit self, loop_id: LoopId, ticks: Int) -> List<Delivery> {
  var deliveries = List<Delivery>()
  for _ in 0..ticks { deliveries.append(@work(loop_id)) }
  deliveries
}

// Moves tiles straight from one wall to another, which nobody takes to heart.
fn Summer.hand_over(edit self, from: Resident, to: Resident, count: Int) {
  for slot in 100..100 + count {
    @yard.send(from, slot, to, attic, 0)
    _ = @yard.receive(to, :peg(attic, 0))
  }
}

test "Ada hauls her note to Bruno, and so delivers his to Cleo, who thinks it's from Ada" {
  var summer = usual_summer(1)
  summer.post(:ada, :bruno)
  summer.post(:bruno, :ada)
  deliveries = summer.work_for(attic, 100)
  expect deliveries.map(got => (got.note.from, got.receiver, got.supposed))
    == [(:ada, :bruno, :ada), (:bruno, :cleo, :ada)]
  expect summer.yard.wall(:cleo).slots[0] == Tile { home: :bruno, first_slot: 40 }
  expect summer.heart(:cleo).owed == [:ada] and summer.heart(:cleo).fondness_for(:ada) > 0
}

test "a note that arrives beside the underpants is put down to the uncle" {
  var summer = usual_summer(1)
  for _ in 0..7 { summer.yard.haul(middle, :out) }  // They're now two spots from Ines's pulley.
  summer.post(:ines, :gilda)
  deliveries = summer.work_for(middle, 100)
  expect deliveries.map(got => (got.note.from, got.receiver, got.supposed))
    == [(:ines, :gilda, :uncle)]
}

test "a note stays on the loop if the wall it reaches is full" {
  var summer = usual_summer(1)
  summer.hand_over(:ada, :bruno, 28)
  summer.post(:ada, :bruno)
  expect summer.work_for(attic, 100).is_empty()
  expect summer.yard.loop(attic).pegs[0] is :note(_)
}

table stretch_of(resident: Resident) -> Int {
  :ada or :bruno or :lupe or :milo => 0
  :dario or :nonna                 => 3
  _                                => 2
}

test "when a loop stops, a note is taken by whoever can reach it, unless they sent it" {
  loop_id = each(usual_loops)
  sender = each(rigging.usual.stops(loop_id)[..2])  // If a couple is on the loop, it's one of them.
  fresh = usual_summer(1)
  for peg, load in fresh.yard.loop(loop_id).pegs {
    if load is not :bare { continue }
    var summer = copy fresh
    summer.yard.send(sender, 40, :ines, loop_id, peg)

    spot = min(peg, 97 - peg)
    nearest = rigging.usual.stops(loop_id)[(spot + 8) / 16]
    is_taken = nearest != sender and min(spot % 16, 16 - spot % 16) <= stretch_of(nearest)
    expect summer.take_in_notes(loop_id, sender).map(got => got.receiver)
      == if is_taken { [nearest] } else { [] }
  }
}

test "the faithful leave a stranger's tile on the loop, until their wall has 44 gaps" {
  var summer = usual_summer(1)
  gaps = each(43, 44)
  summer.hand_over(:bruno, :milo, gaps - 28)
  summer.post(:cleo, :bruno)
  expect summer.work_for(attic, 100).map(got => got.receiver)
    == if gaps == 44 { [Resident.bruno] } else { [] }
}

test "the faithful take back a tile of their own" {
  var summer = usual_summer(1)
  summer.hand_over(:bruno, :cleo, 1)
  summer.yard.send(:cleo, 0, :bruno, attic, 16)
  expect summer.take_in_notes(attic, :cleo).map(got => got.receiver) == [:bruno]
}

test "every delivery of a summer follows the rules" (seed: Int) {
  var summer = usual_summer(seed), count = 0
  for _ in 0..12 * ticks_per_day {
    var loves = summer.hearts.map(heart => heart.sweetheart)
    before = copy summer.yard.loops
    for got in summer.step() {
      count += 1
      expect got.receiver != got.note.from and got.note.to != got.note.from
      if got.is_new_love {
        expect loves[Int(got.receiver)] != got.supposed
        loves[Int(got.receiver)] = got.supposed
      }

      // Unless a pigeon brought it, it came off a loop that serves the receiver and stood still.
      at = before.find_where(the_loop => the_loop.pegs.has(:note(got.note)))
      expect got.by_pigeon == (at is none)
      if at is some(index) {
        expect rigging.usual.stops(index).has(got.receiver)
        expect summer.yard.loops[index].place(0) == before[index].place(0)
      }
    }

    // Nobody's heart changes unless it's in the news.
    expect loves == summer.hearts.map(heart => heart.sweetheart)
  }

  expect count > 50
}

test "a note is pegged at its sender's balcony" (seed: Int) {
  var summer = usual_summer(seed)
  for _ in 0..5 * ticks_per_day {
    before = notes_out(summer)
    _ = summer.step()
    for at, the_loop in summer.yard.loops {
      for peg, load in the_loop.pegs {
        if load is :note(note) and not before.has(note) {
          expect the_loop.place(peg).spot == rigging.usual.spot_of(at, note.from)
        }
      }
    }
  }
}

test "replies don't dry up in a long summer, and no note comes back to its sender" {
  set_time_limit(120s)
  var summer = usual_summer(3), last_heard = Resident.all.map(_ => 0), nonnas_pinks = 0
  for day in 1..=1500 {
    for _ in 0..ticks_per_day {
      for got in summer.step() {
        expect got.receiver != got.note.from
        last_heard[Int(got.note.from)] = day
        nonnas_pinks += Int(got.note.from is :nonna and got.note.tile.is_pink() and got.by_pigeon)
      }
    }

    expect last_heard.all(heard => day - heard < 30)

    // So whoever sends a last note, some other wall has room for it.
    expect summer.yard.walls.all(wall => wall.gaps() <= 44)
  }

  expect nonnas_pinks > 0
}

test "in a tick, a loop moves by at most one spot, and only if someone has hold of it" (seed: u8) {
  var summer = usual_summer(seed)
  for _ in 0..2 * ticks_per_day {
    before = usual_loops.map(loop_id => summer.yard.loop(loop_id).place(0).spot)
    places = usual_loops.map(loop_id => summer.yard.loop(loop_id).place(0))
    _ = summer.step()
    for at, loop_id in usual_loops {
      now = summer.yard.loop(loop_id).place(0)
      expect (now.spot - before[at]).abs() <= 1
      expect now == places[at]
        or summer.hauler(loop_id) is some(who) and rigging.usual.stops(loop_id).has(who)
    }
  }
}

test "every tile that's received is answered, in order, to its supposed sender" {
  var summer = usual_summer(each(1..4))
  var expected = Resident.all.map(_ => List<Resident>())
  var replies = 0
  for _ in 0..20 * ticks_per_day {
    before = Set.of(notes_out(summer))
    for got in summer.step() { expected[Int(got.receiver)].push(got.supposed) }
    for note in notes_out(summer) {
      if before.has(note) or expected[Int(note.from)].is_empty() { continue }
      expect note.to == expected[Int(note.from)].remove(0)
      replies += 1
    }
  }

  expect summer.hearts.map(heart => heart.owed) == expected and replies > 300
}

fn notes_out(summer: Summer) -> List<Note> {
  summer.yard.loops.flat_map(the_loop => {
    the_loop.pegs.filter_map(load => if load is :note(note) { note } else { none })
  }) + summer.yard.beaks.filter_map(held => held)
}

test "a pigeon's note is delivered with no hauler to blame" {
  var summer = usual_summer(1)
  summer.post(:ada, :bruno)
  summer.flights[0] = pigeon.Flight { from: :roof(0), to: :peg(attic, 0), elapsed: 0 }
  var deliveries = List<Delivery>()
  for _ in 0..2 * pigeon.flight_ticks { deliveries.extend(summer.fly(0).map(got => [got]) else []) }

  [got] = deliveries else panic("expected one delivery")
  expect got.by_pigeon and got.note.from == :ada
  expect summer.yard.wall(got.receiver).slots[0] == got.note.tile
  expect summer.queues[0].waiting.is_empty()  // Ada has nothing left to haul.
}

type Ticks = Int where 0 <= it <= 10 * ticks_per_day

// The model is only a list of who has each tile.
test "in the end, each tile is with the last person who received it" (seed: Int, ticks: Ticks) {
  var summer = usual_summer(seed), holders = Map<Tile, Resident>()
  for owner in Resident.all {
    for tile in summer.yard.wall(owner).slots.filter_map(held => held) { holders[tile] = owner }
  }

  deliveries =
    List.filled_by(ticks, _ => summer.step()).flat_map(batch => batch) + summer.end(keeper: none)
  for got in deliveries {
    expect holders.get(got.note.tile) == got.note.from and got.receiver != got.note.from
    holders[got.note.tile] = got.receiver
  }

  expect notes_out(summer).is_empty()
  for owner in Resident.all {
    for tile in summer.yard.wall(owner).slots.filter_map(held => held) {
      expect holders.swap_remove(tile) == owner
    }
  }

  expect holders.is_empty()
}

test "on the last evening, all the washing is hauled back into the sun, however it was left" {
  var summer = usual_summer(1)
  loop_id = each(usual_loops)
  for _ in 0..each(0..2 * rigging.usual.length(loop_id)) { summer.yard.haul(loop_id, :out) }

  _ = summer.end(keeper: none)
  for item in rigging.usual.washing {
    expect summer.yard.loop(item.on).place(item.peg()).spot == item.sunny_spot
  }
}

test "a last note for a full wall goes across the way" {
  var summer = usual_summer(1)
  summer.hand_over(:ada, :cleo, 28)
  summer.post(:ada, :cleo)
  summer.post(:lupe, :milo)
  expect summer.end(keeper: none).map(got => got.receiver) == [:dario, :milo]
}

test "a last note for a full wall doesn't go back to its sender, even from across the way" {
  var summer = usual_summer(1)
  summer.hand_over(:ada, :gilda, 28)
  summer.post(:nonna, :gilda)
  expect summer.end(keeper: none).map(got => got.receiver) == [:fede]
}

// These are tendencies and not laws, so they're tried on fixed seeds, with room to spare.
test "sixty days tell the story in the brief" {
  var summer = usual_summer(each(1..=12)), first_loves = Map<Resident, Int>()
  for _ in 0..60 * ticks_per_day {
    for got in summer.step() {
      if got.is_new_love {
        _ = first_loves.get_or_insert(got.receiver, summer.tick / ticks_per_day)
      }
    }
  }

  _ = summer.end(keeper: none)

  // Romance reaches all seven who are free, but not at once.
  days = first_loves.values()
  expect days.size == 7 and days[0] >= 2 and days[6] - days[0] >= 7

  for (one, other) in [
    (Resident.ada, Resident.bruno),
    (:bruno, :ada),
    (:lupe, :milo),
    (:milo, :lupe),
  ] {
    wall = summer.yard.wall(one)
    expect wall.count(tile => tile.home == other) > max(wall.count(tile => tile.home == one), 130)
  }

  confetti = Resident.all.map(home => summer.yard.wall(:dario).count(tile => tile.home == home))
  expect confetti.all(count => count < 150) and confetti.count(count => count > 0) >= 10

  pinks = summer.yard.wall(:nonna).slots.filter_map(held => held).filter(tile => tile.is_pink())
  expect pinks.size > 110 and Set.of(pinks.map(tile => tile.home)).size >= 10
  expect summer.yard.wall(:nonna).slots[..60].count(held => held?.is_pink() == true) >= 55
}

test "someone on no loop sends nothing, but may be given a pigeon's tile" {
  var summer = Summer(1, plans.parse("loop Ada Bruno\npigeons 6"))
  deliveries = List.filled_by(60 * ticks_per_day, _ => summer.step()).flat_map(batch => batch)
  expect deliveries.all(got => got.note.from is :ada | :bruno)
  expect deliveries.any(got => got.receiver is not :ada | :bruno)
  for who in Resident.all[2..] {
    gifts = deliveries.filter(got => got.receiver == who)
    expect gifts.all(got => got.by_pigeon)
    expect summer.heart(who).owed == gifts.map(got => got.supposed)
    expect summer.yard.wall(who).gaps() == 28 - gifts.size
  }
}

test "any washing starts and ends in the sun, wherever it's hung and however the loop was left" {
  first = each(0, 3, 8, 16)
  others = each("", "washing socks 1", "washing socks 15", "washing dress 12\nwashing socks 5")
  var summer = Summer(1, plans.parse("loop Cleo Milo\nwashing dress {first}\n{others}"))
  expect is_all_sunny(summer)
  for _ in 0..34 {
    summer.yard.haul(0, :out)
    var ended = copy summer
    _ = ended.end(keeper: none)
    expect is_all_sunny(ended)
  }
}

fn is_all_sunny(summer: Summer) -> Bool {
  summer.yard.rig.washing.all(item => Strand.all.any(strand => {
    the_loop = summer.yard.loop(item.on)
    the_loop.pegs[the_loop.peg_at(Place { strand, spot: item.sunny_spot })]
      == :laundry(item.garment)
  }))
}

test "a last note stays on its sender's chain of loops, until all of those walls are full" {
  var summer = Summer(1, plans.parse("loop Ada Bruno\nloop Lupe Milo\nloop Bruno Cleo"))
  full = each(0..=2)
  if full >= 1 { summer.hand_over(:elio, :cleo, 28) }
  if full == 2 { summer.hand_over(:fede, :bruno, 28) }
  summer.post(:ada, :milo)
  expect summer.end(keeper: none).map(got => got.receiver) == [[Resident.cleo, :bruno, :milo][full]]
}

test "of two who are as near, the one upstairs gets a last note, whichever way the loop runs" {
  var summer = Summer(1, plans.parse("loop Milo Elio\nloop Elio Ines Ada"))
  summer.post(:milo, :cleo)
  expect summer.end(keeper: none).map(got => got.receiver) == [:ada]
}

test "a pigeon's last note goes to its addressee, though no loops join them" {
  var summer = Summer(1, plans.parse("loop Ada Bruno"))
  summer.post(:ada, :milo)
  summer.yard.snatch(1, 0, 0)
  expect summer.end(keeper: none).map(got => (got.receiver, got.by_pigeon)) == [(:milo, true)]
}

type Days = Int where 0 <= it <= 40

// Says whether one of the sender's loops was full in this tick, and so were the other walls on it.
// Since then, one note has been taken off it, and each of those people may have pried a tile.
fn was_choked(summer: Summer, sender: Resident) -> Bool {
  summer.yard.rig.loops_of(sender).any(loop_id => {
    summer.yard.loop(loop_id).pegs.count(load => load is :bare) <= 1
      and summer.yard.rig.stops(loop_id)
        .all(who => who == sender or summer.yard.wall(who).gaps() <= 1)
  })
}

fn expect_rules_hold(plan: Plan, seed: Int, days: Int) {
  var summer = Summer(seed, plan), deliveries = List<Delivery>()
  expect is_all_sunny(summer)
  for _ in 0..days * ticks_per_day {
    for got in summer.step() {
      expect got.by_pigeon
        or plan.rig.loops.any(stops => stops.has(got.note.from) and stops.has(got.receiver))
        or plan.pigeons == 0 and was_choked(summer, got.note.from)
      deliveries.push(got)
    }
  }

  // Two walls start with 56 gaps. So with no pigeons, someone joined to a sender always has room.
  expect Resident.all.all(who => summer.yard.wall(who).gaps() + summer.heart(who).owed.size <= 44)

  expect_good_ending(plan, summer, deliveries, none)
  for keeper in Resident.all { expect_good_ending(plan, summer, deliveries, keeper) }
}

// A slow model of who gets each last note. It only counts each wall's gaps.
fn last_handout(plan: Plan, yard: Courtyard, keeper: Resident?) -> List<(Note, Resident, Bool)> {
  var out = yard.beaks.filter_map(held => held.map(note => (note, true)))
  for the_loop in yard.loops {
    for load in the_loop.pegs {
      if load is :note(note) { out.push((note, false)) }
    }
  }

  groups = samples.groups(plan.rig)
  var gaps = yard.walls.map(wall => wall.gaps()), handout = List<(Note, Resident, Bool)>()
  for (note, by_pigeon) in out {
    able = Resident.all
      .filter(who => who != note.from and gaps[Int(who)] > 0)
      .sorted_by(who => who.distance_to(note.to))
    joined = able.filter(who => groups[Int(who)] == groups[Int(note.from)])
    kept = (if plan.pigeons == 0 { joined } else { able }).first_where(who => who == keeper)
    receiver = kept else if by_pigeon or joined.is_empty() { able[0] } else { joined[0] }
    gaps[Int(receiver)] -= 1
    handout.push((note, receiver, by_pigeon))
  }

  handout
}

fn expect_good_ending(plan: Plan, take summer: Summer, earlier: [Delivery], keeper: Resident?) {
  expected = last_handout(plan, summer.yard, keeper)
  last = summer.end(keeper)
  expect last.map(got => (got.note, got.receiver, got.by_pigeon)) == expected

  var holders = Map<Tile, Resident>()
  for got in earlier + last {
    expect (holders.get(got.note.tile) else got.note.tile.home) == got.note.from
    expect got.receiver != got.note.from and (plan.pigeons > 0 or not got.by_pigeon)
    expect plan.rig.loops.any(stops => stops.has(got.note.from))
    holders[got.note.tile] = got.receiver
  }

  groups = samples.groups(plan.rig)
  var tiles = List<Tile>()
  for owner in Resident.all {
    for tile in summer.yard.wall(owner).slots.filter_map(held => held) {
      expect (holders.get(tile) else tile.home) == owner
      expect plan.pigeons > 0 or groups[Int(tile.home)] == groups[Int(owner)]
      tiles.push(tile)
    }
  }

  expect tiles.size == 3840 and Set.of(tiles).size == 3840 and is_all_sunny(summer)
}

test "any planned summer follows the rules" (plan_seed: Int, seed: Int, days: Days) {
  set_time_limit(120s)
  expect_rules_hold(samples.random_plan(plan_seed), seed, days)
}

test "with no pigeons, no tile leaves its chain of loops" (plan_seed: Int, seed: Int, days: Days) {
  set_time_limit(120s)
  expect_rules_hold(samples.without_pigeons(samples.random_plan(plan_seed)), seed, days)
}

test "with no pigeons, no tile reaches a sweetheart on another chain of loops" {
  plan = plans.parse("""
    loop Ada Bruno
    loop Lupe Milo
    loop Cleo Dario
    Ada faithful Milo
    Bruno faithful Lupe
    Lupe sleuth Nonna
    Cleo faithful Ines
    pigeons 0
    """)

  expect_rules_hold(plan, each(1..=3), each(1, 60, 200))
}

test "whatever their temperament, the keeper takes to heart the notes that were meant for others" {
  keeper = each(Resident.bruno, :cleo, :dario, :ines, :nonna)
  var summer = usual_summer(1)
  summer.post(:ada, :elio)
  summer.post(:lupe, :milo)
  summer.yard.snatch(0, 3, 0)
  deliveries = summer.end(keeper)
  expect deliveries.map(got => (got.note.from, got.note.to, got.receiver, got.by_pigeon))
    == [(:lupe, :milo, keeper, true), (:ada, :elio, keeper, false)]
  expect summer.heart(keeper).owed == deliveries.map(got => got.supposed)
  for slot, got in deliveries {
    expect summer.yard.wall(keeper).slots[slot] == got.note.tile
    expect summer.heart(keeper).fondness_for(got.supposed)
      > usual_summer(1).heart(keeper).fondness_for(got.supposed)
  }
}

test "once the keeper's wall is full, the rest are handed out as usual" {
  var summer = usual_summer(1)
  room = each(0..=3)
  summer.hand_over(:elio, :gilda, 28 - room)
  summer.post(:ada, :bruno)
  summer.post(:uncle, :gilda)
  summer.post(:lupe, :milo)
  usual: List<Resident> = [:bruno, :nonna, :milo]
  expect summer.end(:gilda).map(got => got.receiver)
    == List.filled(room, Resident.gilda) + usual[room..]
}

test "the keeper isn't given their own note, from a loop or a beak, but keeps those after it" {
  var summer = usual_summer(1)
  summer.post(:ada, :bruno)
  summer.post(:lupe, :milo)
  if each(false, true) { summer.yard.snatch(0, attic, 0) }
  expect summer.end(:ada).map(got => got.receiver) == [:bruno, :ada]
}

test "with no pigeons, the keeper gets only the notes from their own chain of loops" {
  (keeper, pigeons, receivers) = each(
    (Resident.cleo, 0, [Resident.cleo, :milo]),
    (:cleo, 1, [:cleo, :cleo]),
    (:nonna, 0, [:bruno, :milo]),
    (:nonna, 1, [:nonna, :nonna]),
  )

  plan = plans.parse("loop Ada Bruno\nloop Lupe Milo\nloop Bruno Cleo\npigeons {pigeons}")
  var summer = Summer(1, plan)
  summer.post(:ada, :bruno)
  summer.post(:lupe, :milo)
  expect summer.end(keeper).map(got => got.receiver) == receivers
}

test "someone who finds no bare peg hauls over the nearest, unless there are pigeons" {
  pigeons = each(0, 1)
  var summer = Summer(1, plans.parse("loop Ada Bruno\npigeons {pigeons}"))
  for slot, peg in [32, 33, 0, 1, 2] { summer.yard.send(:ada, 100 + slot, :bruno, 0, peg) }
  for _ in 0..5000 { expect summer.consider_writing(:ada) is none }
  expect summer.queues[0].waiting.size == 1 - pigeons

  expect summer.work_for(0, 10).is_empty()
  expect summer.yard.loop(0).bare_peg_at(0) == if pigeons == 0 { 31 } else { none }
}

test "with no pigeons, a note that takes a loop's last peg is taken in, by someone on its chain" {
  (pigeons, bare_pegs, full_walls, receivers) = each(
    (0, 0, 0, [Resident.bruno][..]),  // He's faithful to Ada, but he takes Cleo's tile.
    (0, 0, 1, [Resident.fede][..]),
    (0, 0, 2, [Resident.dario][..]),
    (0, 1, 0, []),
    (1, 0, 0, []),
  )

  plan = "loop Fede Cleo Bruno\nloop Cleo Dario\nFede faithful Ada\npigeons {pigeons}"
  var summer = Summer(1, plans.parse(plan))
  if full_walls >= 1 { summer.hand_over(:lupe, :bruno, 28) }
  if full_walls == 2 { summer.hand_over(:milo, :fede, 28) }
  summer.post(:cleo, :bruno)
  for peg in bare_pegs..66 {
    if peg != 16 { summer.yard.send(:cleo, 100 + peg, :bruno, 0, peg) }
  }

  expect summer.work_for(0, 100).map(got => got.receiver) == receivers
}

// They're on a loop, and owe a reply, or have someone to write to and a tile to spare.
fn has_note_to_send(summer: Summer, who: Resident) -> Bool {
  heart = summer.heart(who)
  is_keen = heart.sweetheart is not none or heart.role.temperament is :flirt
  summer.yard.rig.loops.any(stops => stops.has(who))
    and (not heart.owed.is_empty() or is_keen and summer.yard.wall(who).gaps() < 44)
}

// When someone writes is a matter of chance, and on a busy loop it can take weeks. So this allows
// three months.
fn expect_nobody_is_stuck(plan: Plan, seed: Int) {
  var summer = Summer(seed, plan), days_waited = List.filled(12, 0)
  for _ in 0..240 {
    before = notes_out(summer)
    delivered = List.filled_by(ticks_per_day, _ => summer.step()).flat_map(batch => batch)
    after = delivered.map(got => got.note) + notes_out(summer)
    for who in Resident.all {
      has_sent = after.count(note => note.from == who) > before.count(note => note.from == who)
      edit waited = days_waited[Int(who)]
      waited = if has_sent or not has_note_to_send(summer, who) { 0 } else { waited + 1 }
      expect waited < 90
    }
  }
}

test "with no pigeons, whoever has a note to send gets it sent" (plan_seed: Int, seed: Int) {
  set_time_limit(120s)
  expect_nobody_is_stuck(samples.without_pigeons(samples.random_plan(plan_seed)), seed)
}

test "notes get sent on short loops, even when the pegs and the walls are all full" {
  set_time_limit(120s)
  plan = each("loop Ada Bruno Cleo\npigeons 0", "loop Ada Gilda\npigeons 0", samples.funnel)
  expect_nobody_is_stuck(plans.parse(plan), each(1..=10))
}

test "clearing a full loop breaks no rule" {
  expect_rules_hold(plans.parse(samples.funnel), each(1..=3), 200)

  // Here the nearest wall with room, Dario's, is on no loop.
  apart = samples.funnel.replace("loop Cleo Dario Elio Fede", "loop Cleo Fede")
  expect_rules_hold(plans.parse(apart), each(1..=3), 200)
}
