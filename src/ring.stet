// Finds where the cap is held most weakly.
//
// A *ring* is a loop of touching cells that circles the egg. It may wind about and double back. Its
// *hold* is the uncut thickness along it, so its uncut cells are the bridges that keep the cap on,
// and a ring with no hold is one connected crack.
import ./grid { Spot, rows, spans_seam, touches }
import ./shell { Shell }

// A loop circles the egg if it crosses the seam an odd number of times. Every such loop visits
// column 0, so a ring is listed from there, and ends with the spot where it began.
pub spec fn is_ring(spots: [Spot]) -> Bool {
  is_trail(spots)
    and spots[0].column == 0
    and spots[spots.size - 1] == spots[0]
    and seam_crossings(spots) % 2 == 1
}

pub spec fn is_trail(spots: [Spot]) -> Bool {
  spots.size > 0 and every i in 1..spots.size { touches(spots[i - 1], spots[i]) }
}

pub spec fn seam_crossings(spots: [Spot]) -> Int {
  claim result >= 0

  last = spots.size - 1
  if last < 1 { return 0 }
  seam_crossings(spots[..last]) + if spans_seam(spots[last - 1], spots[last]) { 1 } else { 0 }
}

// A check on `is_ring` itself: no loop counts that leaves a side of the egg untouched.
pub proof fn a_ring_visits_every_column(spots: [Spot], column: grid.Column) {
  require is_ring(spots)

  claim any spot in spots { spot.column == column }

  if every spot in spots { spot.column != column } { only_the_seam_leads_past(spots, column) }
}

// A trail that avoids a column changes sides of it only by crossing the seam.
proof fn only_the_seam_leads_past(spots: [Spot], column: grid.Column) {
  require is_trail(spots) and spots[0].column == 0
  require every spot in spots { spot.column != column }

  claim (spots[spots.size - 1].column > column) == (seam_crossings(spots) % 2 == 1)

  if spots.size > 1 { only_the_seam_leads_past(spots[..spots.size - 1], column) }
}

// The first spot isn't counted, since a ring ends with it too.
pub spec fn hold_along(shell: Shell, spots: [Spot]) -> Int {
  claim result >= 0

  last = spots.size - 1
  if last < 1 {
    0
  } else {
    hold_along(shell, spots[..last]) + shell.at(spots[last]).uncut
  }
}

pub data Trail { spots: List<Spot>, hold: Int }

// Returns the uncut cells of a ring.
pub fn Trail.bridges(self, shell: Shell) -> List<Spot> {
  proved require is_ring(@spots)

  claim every spot: Spot {
    result.has(spot) == (@spots.has(spot) and shell.at(spot).uncut > 0)
  }

  @spots[1..].filter(spot => not shell.at(spot).is_cracked())
}

pub spec fn is_weakest_ring(shell: Shell, ring: Trail) -> Bool {
  is_ring(ring.spots) and ring.hold == hold_along(shell, ring.spots) and every other: [Spot] {
    if is_ring(other) { ring.hold <= hold_along(shell, other) }
  }
}

pub fn weakest(shell: Shell) -> Trail {
  claim terminates
  claim is_weakest_ring(shell, result)

  var best = weakest_through(shell, Spot { column: 0, row: 0 })
  for row in 1..rows {
    invariant every other: [Spot] {
      if is_ring(other) and other[0].row < row { best.hold <= hold_along(shell, other) }
    }

    ring = weakest_through(shell, Spot { column: 0, row })
    if ring.hold < best.hold { best = ring }
  }

  best
}

// Where a trail has got to, and whether it has crossed the seam an odd number of times.
data Place { spot: Spot, is_across: Bool }

fn Place.neighbors(self) -> List<Place> {
  claim every next: Place { result.has(next) == is_step(self, next) }

  var places = List<Place>()
  for down in -1..2 {
    row = grid.Row.of(@spot.row + down) else continue
    places.push(@beside(1, row))
    places.push(@beside(0, row))
    places.push(@beside(-1, row))
  }

  places
}

fn Place.beside(self, right: i8, row: grid.Row) -> Place {
  column = grid.wrap(@spot.column + right)
  crosses_seam = column != @spot.column + right
  Place { spot: Spot { column, row }, is_across: @is_across != crosses_seam }
}

spec fn is_step(from: Place, to: Place) -> Bool {
  touches(from.spot, to.spot) and to.is_across == (from.is_across != spans_seam(from.spot, to.spot))
}

spec fn end_of(spots: [Spot]) -> Place {
  require spots.size > 0

  Place { spot: spots[spots.size - 1], is_across: seam_crossings(spots) % 2 == 1 }
}

spec fn leads(shell: Shell, trail: Trail, start: Spot, end: Place) -> Bool {
  is_trail(trail.spots)
    and trail.spots[0] == start
    and end_of(trail.spots) == end
    and trail.hold == hold_along(shell, trail.spots)
}

fn Trail.extended(self, shell: Shell, start: Spot, from: Place, to: Place) -> Trail {
  proved require leads(shell, self, start, from) and is_step(from, to)

  claim leads(shell, result, start, to)
  claim result.hold == @hold + shell.at(to.spot).uncut

  Trail { spots: @spots + [to.spot], hold: @hold + shell.at(to.spot).uncut }
}

// A search for shortest paths. It has the weakest trail that's known to each place, and the places
// whose trails have improved since it last looked at their neighbors.
type Search { trails: Map<Place, Trail>, waiting: Deque<Place> }

spec fn are_trails_from(shell: Shell, trails: Map<Place, Trail>, start: Spot) -> Bool {
  reaches(trails, Place { spot: start, is_across: false }, 0) and every place: Place {
    if trails.has(place) { leads(shell, trails[place], start, place) }
  }
}

spec fn reaches(trails: Map<Place, Trail>, place: Place, max_hold: Int) -> Bool {
  trails.has(place) and trails[place].hold <= max_hold
}

// No step from this place is a shortcut.
spec fn is_settled(shell: Shell, trails: Map<Place, Trail>, from: Place) -> Bool {
  if trails.has(from) {
    every to: Place {
      if is_step(from, to) {
        reaches(trails, to, trails[from].hold + shell.at(to.spot).uncut)
      }
    }
  }
}

const place_count = 2 * grid.columns * rows

spec fn Place.number(self) -> Int {
  2 * (@spot.column * rows + @spot.row) + if @is_across { 1 } else { 0 }
}

spec fn Search.total_hold(self) -> Int { @trails.values().sum(trail => max(trail.hold, 0)) }

// The search has reached a new place, or found a weaker trail. Neither can go on forever.
spec fn Search.improves_on(self, before: Search) -> Bool {
  @trails.size > before.trails.size
    or (@trails.size == before.trails.size and @total_hold() < before.total_hold())
}

// Tries each step from this place. Any place whose trail improves has to wait for its own turn.
fn Search.step_from(edit self, shell: Shell, start: Spot, from: Place) {
  proved require are_trails_from(shell, @trails, start) and @trails.has(from)
  proved require every place in @waiting { @trails.has(place) }
  proved require every place: Place {
    place == from or @waiting.has(place) or is_settled(shell, @trails, place)
  }

  claim are_trails_from(shell, @trails, start)
  claim every place in @waiting { @trails.has(place) }
  claim every place: Place { @waiting.has(place) or is_settled(shell, @trails, place) }
  claim identical(self, old self) or @improves_on(old self)

  trail = @trails[from]
  neighbors = from.neighbors()
  for done, to in neighbors {
    invariant are_trails_from(shell, @trails, start)
    invariant identical(self, old self) or @improves_on(old self)
    invariant every place: Place {
      if (old @trails).has(place) { reaches(@trails, place, (old @trails)[place].hold) }
    }

    invariant every place: Place {
      @waiting.has(place)
        or (not (old @waiting).has(place) and @trails.get(place) == (old @trails).get(place))
    }

    invariant every i in 0..done {
      reaches(@trails, neighbors[i], trail.hold + shell.at(neighbors[i].spot).uncut)
    }

    hold = trail.hold + shell.at(to.spot).uncut
    if @trails.get(to) is some(known) and known.hold <= hold { continue }
    @trails[to] = trail.extended(shell, start, from, to)
    @waiting.push_back(to)
  }
}

// Once no single step is a shortcut, no whole trail is one either.
proof fn no_trail_is_weaker(shell: Shell, trails: Map<Place, Trail>, spots: [Spot]) {
  require every place: Place { is_settled(shell, trails, place) }
  require is_trail(spots) and reaches(trails, Place { spot: spots[0], is_across: false }, 0)

  claim reaches(trails, end_of(spots), hold_along(shell, spots))

  if spots.size > 1 { no_trail_is_weaker(shell, trails, spots[..spots.size - 1]) }
}

fn weakest_through(shell: Shell, start: Spot) -> Trail {
  require start.column == 0

  claim is_ring(result.spots) and result.hold == hold_along(shell, result.spots)
  claim every other: [Spot] {
    if is_ring(other) and other[0] == start { result.hold <= hold_along(shell, other) }
  }

  origin = Place { spot: start, is_across: false }
  var search = Search { trails: Map(), waiting: Deque() }
  search.trails[origin] = Trail { spots: [start], hold: 0 }
  search.waiting.push_back(origin)
  while not search.waiting.is_empty() {
    invariant are_trails_from(shell, search.trails, start)
    invariant every place in search.waiting { search.trails.has(place) }
    invariant every place: Place {
      search.waiting.has(place) or is_settled(shell, search.trails, place)
    }

    invariant search.trails.size <= place_count
    decreases (place_count - search.trails.size, search.total_hold(), search.waiting.size)

    from = search.waiting.remove(0)
    search.step_from(shell, start, from)
    proof pigeonhole_in_range(search.trails.keys(), place => place.number(), 0, place_count)
  }

  end = Place { spot: start, is_across: true }
  prove every other: [Spot] {
    if is_ring(other) and other[0] == start {
      reaches(search.trails, end, hold_along(shell, other))
    }
  } by {
    no_trail_is_weaker(shell, search.trails, other)
  }

  search.trails.get(end) else panic("every row is a ring")
}
