// The chicks that have hatched, and the records that they hold.
import bytes { Bytes }
import ./egg { Egg, Kind }
import ./hatchling { Hatchling }
import ./merge { merges }

// The earliest chick is first.
pub type Shelf { pub readonly hatchlings: List<Hatchling> = [] }
  claim every method { keeps(old self, self) }

pub Shelf is Bytes { is_saved = true }

pub spec fn keeps(before: Shelf, after: Shelf) -> Bool {
  before.hatchlings.size <= after.hatchlings.size
    and every i, hatchling in before.hatchlings { after.hatchlings[i] == hatchling }
}

// This chick is on the shelf now, and no other has come or gone.
pub spec fn adds_only(before: Shelf, after: Shelf, hatchling: Hatchling) -> Bool {
  added = if before.hatchlings.has(hatchling) { 0 } else { 1 }
  keeps(before, after)
    and after.hatchlings.has(hatchling)
    and after.hatchlings.size == before.hatchlings.size + added
}

// Every kind but this one has the record holder and the best time that it had.
pub spec fn keeps_other_records(before: Shelf, after: Shelf, kind: Kind) -> Bool {
  every other: Kind {
    other == kind
      or (after.quickest(other) == before.quickest(other)
        and after.best_time(other) == before.best_time(other))
  }
}

pub fn Shelf.new() -> Shelf { Shelf {} }

pub fn Shelf.add(edit self, hatchling: Hatchling) {
  claim adds_only(old self, self, hatchling)
  claim keeps_other_records(old self, self, hatchling.kind)

  @hatchlings.push_unique(hatchling)
}

// Adds the chicks that aren't here yet, in their order.
pub fn Shelf.merge(edit self, shown: [Hatchling]) {
  claim merges(old @hatchlings, shown, @hatchlings)

  merge.add_missing(edit @hatchlings, shown)
}

// Returns the position of a kind's quickest chick. A record has to be beaten, and not just equaled.
pub fn Shelf.quickest(self, kind: Kind) -> Size? {
  claim (result is none) == every hatchling in @hatchlings { hatchling.kind != kind }
  claim if result is some(best) {
    best < @hatchlings.size
      and @hatchlings[best].kind == kind
      and every position, other in @hatchlings {
        other.kind != kind
          or @hatchlings[best].time < other.time
          or (@hatchlings[best].time == other.time and best <= position)
      }
  }

  best = try @hatchlings.find_min_by(hatchling => (hatchling.kind != kind, hatchling.time))
  if @hatchlings[best].kind == kind { best } else { none }
}

pub fn Shelf.best_time(self, kind: Kind) -> Duration? {
  claim every hatchling in @hatchlings {
    if hatchling.kind == kind { result is some(best) and best <= hatchling.time }
  }

  claim if result is some(best) {
    any hatchling in @hatchlings { hatchling.kind == kind and hatchling.time == best }
  }

  @hatchlings[try @quickest(kind)].time
}

pub fn Shelf.best_time_on(self, egg: Egg) -> Duration? {
  claim every hatchling in @hatchlings {
    if hatchling.is_out_of(egg) { result is some(best) and best <= hatchling.time }
  }

  claim if result is some(best) {
    any hatchling in @hatchlings { hatchling.is_out_of(egg) and hatchling.time == best }
  }

  @hatchlings
    .filter_map(hatchling => if hatchling.egg() == egg { hatchling.time } else { none })
    .min()
}
