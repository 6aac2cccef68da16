import ./players { hatchling }

test "the earlier of two equal times keeps the record" {
  var shelf = Shelf.new()
  expect shelf.quickest(:hen) is none
  for seed, time in [30s, 20s, 20s] { shelf.add(Hatchling { ..hatchling(time), seed }) }
  expect shelf.quickest(:hen) == 1
}

test "records agree with a plain search, and go by kind" (entries: [(Kind, Bool, Bool)]) {
  var shelf = Shelf.new(), holders = Map<Kind, (Int, Duration)>(), bests = Map<Egg, Duration>()
  pattern = Map.of(Kind.all, kind => (kind, hatchling(0s, kind)))
  for position, (kind, is_first_egg, is_quick) in entries {
    (seed, time) = (if is_first_egg { 1 } else { 2 }, if is_quick { 0s } else { 9s })
    shelf.add(Hatchling { ..pattern[kind], seed, time, hatched_at: Moment.epoch() + 1s * position })
    if not holders.has(kind) or time < holders[kind].1 { holders[kind] = (position, time) }
    bests[Egg { kind, seed }] = min(time, bests.get(Egg { kind, seed }) else time)
  }

  for kind in Kind.all {
    expect shelf.quickest(kind) == holders.get(kind).map(holder => holder.0)
    expect shelf.best_time(kind) == holders.get(kind).map(holder => holder.1)
    for seed in 0..3 {
      expect shelf.best_time_on(Egg { kind, seed }) == bests.get(Egg { kind, seed })
    }
  }
}
