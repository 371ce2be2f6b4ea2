import ./samples

test "every usual loop serves several balconies, and crosses the courtyard between each two" {
  stops = each(usual.loops)
  expect stops.size >= 3 and Set.of(stops).size == stops.size
  for at in 1..stops.size { expect stops[at - 1].house != stops[at].house }
}

test "on the usual loops, a tile can be passed from any balcony to any other" {
  var reached = Set.of([Resident.ada])
  for _ in usual.loops {
    for stops in usual.loops {
      if stops.any(stop => reached.has(stop)) { reached.extend(stops) }
    }
  }

  expect reached.size == Resident.all.size
}

test "a chain of loops joins just those whom the model groups together" (seed: Int) {
  rig = samples.random_plan(seed).rig
  groups = samples.groups(rig)
  for who in Resident.all {
    expect rig.joined_to(who)
      == Resident.all.filter(other => groups[Int(other)] == groups[Int(who)])
  }
}
