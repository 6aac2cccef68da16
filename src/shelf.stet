// The shells of the chicks that have hatched.
import bytes { Bytes }
import ./egg { Egg, Kind }
import ./game { Game }
import ./grid { Row, columns }
import ./shell { Shell }

// `rim` has the row at which the cap came away in each column. `hatched_at` tells two chicks apart
// if they played the same egg in the same way. A file from before there were kinds has only hens.
pub data Hatchling {
  kind: Kind = :hen,
  seed: Int,
  time: Duration,
  hatched_at: Moment,
  shell: Shell,
  rim: [Row; columns],
} where time >= 0s, (kind == :goose) != shell.pores.is_empty()

pub fn Hatchling.egg(self) -> Egg { Egg { kind: @kind, seed: @seed } }

pub spec fn Hatchling.is_out_of(self, egg: Egg) -> Bool { @kind == egg.kind and @seed == egg.seed }

pub spec fn Hatchling.is_from(self, game: Game) -> Bool {
  @is_out_of(game.egg) and @time == game.time and @shell == game.shell
}

pub fn Hatchling.of(game: Game, now: Moment) -> Hatchling {
  require game.stage is :hatched

  claim result.is_from(game) and result.hatched_at == now
  claim every spot in game.weakest.spots { spot.row <= result.rim[spot.column] }

  // Where the ring doubles back, the break follows its lowest part.
  var rim: [Row; columns] = [0; columns]
  for spot in game.weakest.spots { rim[spot.column] = max(rim[spot.column], spot.row) }
  Egg { kind, seed } = game.egg
  Hatchling { kind, seed, time: game.time, hatched_at: now, shell: game.shell, rim }
}

// The earliest chick is first.
pub type Shelf { pub readonly hatchlings: List<Hatchling> = [] }
  claim every method { keeps(old self, self) }

pub Shelf is Bytes { is_saved = true }

pub spec fn keeps(before: Shelf, after: Shelf) -> Bool {
  before.hatchlings.size <= after.hatchlings.size
    and every i, hatchling in before.hatchlings { after.hatchlings[i] == hatchling }
}

// This chick is on the shelf now, and no other has come or gone.
pub spec fn adds_only(before: Shelf, after: Shelf, hatchling: Hatchling) -> Bool {
  added = if before.hatchlings.has(hatchling) { 0 } else { 1 }
  keeps(before, after)
    and after.hatchlings.has(hatchling)
    and after.hatchlings.size == before.hatchlings.size + added
}

// The earlier chicks keep their places, and are followed by just those of `shown` that they lack,
// each once, and in the order shown.
pub spec fn merges(earlier: [Hatchling], shown: [Hatchling], after: [Hatchling]) -> Bool {
  after.starts_with(earlier)
    and (every hatchling in shown { after.has(hatchling) })
    and every i in earlier.size..after.size {
      not after[..i].has(after[i]) and any at, hatchling in shown {
        hatchling == after[i] and every sooner in shown[..at] { after[..i].has(sooner) }
      }
    }
}

// Every kind but this one has the record holder and the best time that it had.
pub spec fn keeps_other_records(before: Shelf, after: Shelf, kind: Kind) -> Bool {
  every other: Kind {
    other == kind
      or (after.quickest(other) == before.quickest(other)
        and after.best_time(other) == before.best_time(other))
  }
}

pub fn Shelf.new() -> Shelf { Shelf {} }

pub fn Shelf.add(edit self, hatchling: Hatchling) {
  claim adds_only(old self, self, hatchling)
  claim keeps_other_records(old self, self, hatchling.kind)

  @hatchlings.push_unique(hatchling)
}

// Adds the chicks that aren't here yet, in their order.
pub fn Shelf.add_all(edit self, shown: [Hatchling]) {
  claim merges(old @hatchlings, shown, @hatchlings)

  var places = Map<Tag, Size>()
  for at, hatchling in @hatchlings {
    invariant is_index_of(places, @hatchlings[..at])

    places[hatchling.tag()] = at
  }

  for done, hatchling in shown {
    invariant merges(old @hatchlings, shown[..done], @hatchlings)
    invariant is_index_of(places, @hatchlings)

    is_here = places.get(hatchling.tag()) is some(at)
      and (@hatchlings[at] == hatchling or @hatchlings.has(hatchling))
    if not is_here {
      places[hatchling.tag()] = @hatchlings.size
      @hatchlings.push(hatchling)
    }
  }
}

// Two chicks hardly ever share a tag, so it finds one on a large shelf without a search, and is far
// quicker to hash than a shell.
type Tag = (Moment, Int, Duration)

fn Hatchling.tag(self) -> Tag { (@hatched_at, @seed, @time) }

spec fn is_index_of(places: Map<Tag, Size>, hatchlings: [Hatchling]) -> Bool {
  (every _, at in places { at < hatchlings.size })
    and every hatchling in hatchlings { places.has(hatchling.tag()) }
}

// Returns the position of a kind's quickest chick. A record has to be beaten, and not just equaled.
pub fn Shelf.quickest(self, kind: Kind) -> Size? {
  claim (result is none) == every hatchling in @hatchlings { hatchling.kind != kind }
  claim if result is some(best) {
    best < @hatchlings.size
      and @hatchlings[best].kind == kind
      and every position, other in @hatchlings {
        other.kind != kind
          or @hatchlings[best].time < other.time
          or (@hatchlings[best].time == other.time and best <= position)
      }
  }

  best = try @hatchlings.find_min_by(hatchling => (hatchling.kind != kind, hatchling.time))
  if @hatchlings[best].kind == kind { best } else { none }
}

pub fn Shelf.best_time(self, kind: Kind) -> Duration? {
  claim every hatchling in @hatchlings {
    if hatchling.kind == kind { result is some(best) and best <= hatchling.time }
  }

  claim if result is some(best) {
    any hatchling in @hatchlings { hatchling.kind == kind and hatchling.time == best }
  }

  @hatchlings[try @quickest(kind)].time
}

pub fn Shelf.best_time_on(self, egg: Egg) -> Duration? {
  claim every hatchling in @hatchlings {
    if hatchling.is_out_of(egg) { result is some(best) and best <= hatchling.time }
  }

  claim if result is some(best) {
    any hatchling in @hatchlings { hatchling.is_out_of(egg) and hatchling.time == best }
  }

  @hatchlings
    .filter_map(hatchling => if hatchling.egg() == egg { hatchling.time } else { none })
    .min()
}
