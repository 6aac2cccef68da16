// The shells of the chicks that have hatched, and the file that keeps them.
import bytes { Bytes }
import file_details
import io
import system { FsError }
import ./egg { Egg, Kind }
import ./game { Game }
import ./grid { Row, columns }
import ./refusal { Problem, Refusal }
import ./shell { Shell }

// `rim` has the row at which the cap came away in each column. `hatched_at` tells two chicks apart
// if they played the same egg in the same way. A file from before there were kinds has only hens.
pub data Hatchling {
  kind: Kind = :hen,
  seed: Int,
  time: Duration,
  hatched_at: Moment,
  shell: Shell,
  rim: [Row; columns],
} where time >= 0s, (kind == :goose) != shell.pores.is_empty()

pub fn Hatchling.egg(self) -> Egg { Egg { kind: @kind, seed: @seed } }

pub spec fn Hatchling.is_out_of(self, egg: Egg) -> Bool { @kind == egg.kind and @seed == egg.seed }

pub spec fn Hatchling.is_from(self, game: Game) -> Bool {
  @is_out_of(game.egg) and @time == game.time and @shell == game.shell
}

pub fn Hatchling.of(game: Game, now: Moment) -> Hatchling {
  require game.stage is :hatched

  claim result.is_from(game) and result.hatched_at == now
  claim every spot in game.weakest.spots { spot.row <= result.rim[spot.column] }

  // Where the ring doubles back, the break follows its lowest part.
  var rim: [Row; columns] = [0; columns]
  for spot in game.weakest.spots { rim[spot.column] = max(rim[spot.column], spot.row) }
  Egg { kind, seed } = game.egg
  Hatchling { kind, seed, time: game.time, hatched_at: now, shell: game.shell, rim }
}

// The earliest chick is first.
pub type Shelf { pub readonly hatchlings: List<Hatchling> = [] }
  claim every method { keeps(old self, self) }

pub Shelf is Bytes { is_saved = true }

pub spec fn keeps(before: Shelf, after: Shelf) -> Bool {
  before.hatchlings.size <= after.hatchlings.size
    and every i, hatchling in before.hatchlings { after.hatchlings[i] == hatchling }
}

// This chick is on the shelf now, and no other has come or gone.
pub spec fn adds_only(before: Shelf, after: Shelf, hatchling: Hatchling) -> Bool {
  added = if before.hatchlings.has(hatchling) { 0 } else { 1 }
  keeps(before, after)
    and after.hatchlings.has(hatchling)
    and after.hatchlings.size == before.hatchlings.size + added
}

// The earlier chicks keep their places, and are followed by just those of `shown` that they lack,
// each once, and in the order shown.
spec fn merges(earlier: [Hatchling], shown: [Hatchling], after: [Hatchling]) -> Bool {
  after.starts_with(earlier)
    and (every hatchling in shown { after.has(hatchling) })
    and every i in earlier.size..after.size {
      not after[..i].has(after[i]) and any at, hatchling in shown {
        hatchling == after[i] and every sooner in shown[..at] { after[..i].has(sooner) }
      }
    }
}

// Every kind but this one has the record holder and the best time that it had.
pub spec fn keeps_other_records(before: Shelf, after: Shelf, kind: Kind) -> Bool {
  every other: Kind {
    other == kind
      or (after.quickest(other) == before.quickest(other)
        and after.best_time(other) == before.best_time(other))
  }
}

pub fn Shelf.new() -> Shelf { Shelf {} }

pub fn Shelf.add(edit self, hatchling: Hatchling) {
  claim adds_only(old self, self, hatchling)
  claim keeps_other_records(old self, self, hatchling.kind)

  @hatchlings.push_unique(hatchling)
}

// Adds the chicks that aren't here yet, in their order.
fn Shelf.add_all(edit self, shown: [Hatchling]) {
  claim merges(old @hatchlings, shown, @hatchlings)

  var places = Map<Tag, Size>()
  for at, hatchling in @hatchlings {
    invariant is_index_of(places, @hatchlings[..at])

    places[hatchling.tag()] = at
  }

  for done, hatchling in shown {
    invariant merges(old @hatchlings, shown[..done], @hatchlings)
    invariant is_index_of(places, @hatchlings)

    is_here = places.get(hatchling.tag()) is some(at)
      and (@hatchlings[at] == hatchling or @hatchlings.has(hatchling))
    if not is_here {
      places[hatchling.tag()] = @hatchlings.size
      @hatchlings.push(hatchling)
    }
  }
}

// Two chicks hardly ever share a tag, so it finds one on a large shelf without a search, and is far
// quicker to hash than a shell.
type Tag = (Moment, Int, Duration)

fn Hatchling.tag(self) -> Tag { (@hatched_at, @seed, @time) }

spec fn is_index_of(places: Map<Tag, Size>, hatchlings: [Hatchling]) -> Bool {
  (every _, at in places { at < hatchlings.size })
    and every hatchling in hatchlings { places.has(hatchling.tag()) }
}

// Returns the position of a kind's quickest chick. A record has to be beaten, and not just equaled.
pub fn Shelf.quickest(self, kind: Kind) -> Size? {
  claim (result is none) == every hatchling in @hatchlings { hatchling.kind != kind }
  claim if result is some(best) {
    best < @hatchlings.size
      and @hatchlings[best].kind == kind
      and every position, other in @hatchlings {
        other.kind != kind
          or @hatchlings[best].time < other.time
          or (@hatchlings[best].time == other.time and best <= position)
      }
  }

  best = try @hatchlings.find_min_by(hatchling => (hatchling.kind != kind, hatchling.time))
  if @hatchlings[best].kind == kind { best } else { none }
}

pub fn Shelf.best_time(self, kind: Kind) -> Duration? {
  claim every hatchling in @hatchlings {
    if hatchling.kind == kind { result is some(best) and best <= hatchling.time }
  }

  claim if result is some(best) {
    any hatchling in @hatchlings { hatchling.kind == kind and hatchling.time == best }
  }

  @hatchlings[try @quickest(kind)].time
}

pub fn Shelf.best_time_on(self, egg: Egg) -> Duration? {
  claim every hatchling in @hatchlings {
    if hatchling.is_out_of(egg) { result is some(best) and best <= hatchling.time }
  }

  claim if result is some(best) {
    any hatchling in @hatchlings { hatchling.is_out_of(egg) and hatchling.time == best }
  }

  @hatchlings
    .filter_map(hatchling => if hatchling.egg() == egg { hatchling.time } else { none })
    .min()
}

pub data Unreadable {}

pub Unreadable is Shown {
  fn text(self) -> LogLine { "its file is damaged, or holds something else" }
}

// Why a save failed. It leaves out the path, so that it always fits on the screen.
pub type SaveProblem = damaged | cannot_write(FsError)

pub SaveProblem is Shown {
  fn text(self) -> LogLine {
    match self {
      :damaged => "{Unreadable {}}"
      :cannot_write(reason) => "{reason}"
    }
  }
}

// `contents` is none if there's no file yet.
fn decode(contents: [u8]?) -> Shelf {
  bytes.try_decode<Shelf>(contents else return Shelf.new()) else fail Unreadable {}
}

// Anything but an ordinary file is refused, since a pipe or a device could be read forever.
pub fn load(path: Path) -> Shelf {
  claim if succeeds { file_details.open_regular_file(path) returned _ }
  claim if succeeds {
    any io.File.read_all returned contents { bytes.try_decode<Shelf>(contents) == result }
  }

  decode(file_details.open_regular_file(path).read_all())
}

// Reads the shelf, and first makes an empty one if there's none, which shows that it can be kept.
pub fn open(path: Path) -> Shelf fails Refusal {
  claim if succeeds { load(path) returned result }

  load_or_refuse(path) catch Refusal { problem: :cannot_read(:missing), .. } {
    make_if_missing(path) catch e {
      // A link into a missing folder fails with :denied, which would mislead.
      if e.reason is :denied and link_target(path) is some(target) {
        fail Refusal { path, problem: :cannot_make_target(target) }
      }

      fail Refusal { path, problem: :cannot_make(e.reason) }
    }

    load_or_refuse(path)
  }
}

fn load_or_refuse(path: Path) -> Shelf {
  claim if succeeds { load(path) returned result }

  load(path) catch e {
    problem: Problem = match e {
      Unreadable(_) => :damaged
      io.Error(error) if error.reason is :denied and link_target(path) is some(target) =>
        :denied_link(target)
      io.Error(error) => :cannot_read(error.reason)
    }

    fail Refusal { path, problem }
  }
}

// This only adds to a message, so any failure is taken to mean that it isn't a link.
fn link_target(path: Path) -> Text? {
  file_details.link_target(path).utf8_lossy() catch _ { none }
}

// How long a write waits for another copy of the game to finish its own.
const turn_wait = 2s

// Another copy may have saved a chick since the file was found missing, so this takes its turn and
// looks again. Unlike `io.save_new`, that also follows a link to a new name.
pub fn make_if_missing(path: Path) {
  claim never uses files except [io.update]

  io.update(path, wait: turn_wait, contents => {
    claim if contents is some(saved) {
      result == saved
    } else {
      bytes.try_decode<Shelf>(result) is some(made) and made.hatchlings.is_empty()
    }

    if contents is some(saved) { copy saved } else { bytes.encode(Shelf.new()) }
  })
}

data CalledOff {}

// Begins a save and calls it off, which leaves the file as it was. A full disk or another copy's
// save may soon pass, so neither counts.
pub fn is_read_only(path: Path) -> Bool {
  claim never uses files except [io.save_with]

  io.save_with(path, _ => {
    claim fails

    fail CalledOff {}
  }) catch e {
    return e is io.Error(error) and error.reason is :denied | :read_only
  }

  false
}

// Adds whichever of these chicks the file lacks. Since the game read it, another copy may have
// added to it, or it may have been removed or replaced.
pub fn save(path: Path, shown: [Hatchling]) {
  claim if succeeds { io.update(path, _, _, _) returned _ }
  claim never uses files except [io.update]

  io.update(path, wait: turn_wait, contents => {
    claim if succeeds { is_saved_over(contents, shown, result) }
    claim fails == (contents is some(saved) and bytes.try_decode<Shelf>(saved) is none)

    with_added(contents, shown)
  })
}

spec fn is_saved_over(contents: [u8]?, shown: [Hatchling], written: [u8]) -> Bool {
  bytes.try_decode<Shelf>(written) is some(after)
    and if contents is some(saved) {
      bytes.try_decode<Shelf>(saved) is some(before)
        and merges(before.hatchlings, shown, after.hatchlings)
    } else {
      merges([], shown, after.hatchlings)
    }
}

fn with_added(contents: [u8]?, shown: [Hatchling]) -> List<u8> {
  var shelf = decode(contents)
  shelf.add_all(shown)
  bytes.encode(shelf)
}
