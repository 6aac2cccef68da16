import ./egg { Kind }
import ./players { Habits, Sweep, goose, hen }

// Returns a game on the pulse's crest, whose shell is 4 thick and cracked along the beak's row, all
// but the first `bridges` columns.
fn nearly_cut(bridges: Int) -> Game {
  var shell = Shell.new(_ => 4)
  for column in bridges..grid.columns { _ = shell.cut(Spot { column, row: 4 }, 4) }
  var game = Game { egg: hen(0), shell, weakest: ring.weakest(shell), rng: random.new(0) }
  while game.chick.pulse() < 100 { game.tick() }
  game
}

fn after(take game: Game, actions: [Action]) -> Game {
  for action in actions { game.act(action) }
  game
}

test "bridges give way only if they're weaker than the push" {
  expect after(nearly_cut(5), [:push]).stage is :hatched

  held = after(nearly_cut(6), [:push])
  expect held.stage is :hatching and held.news == :cap_held(24, 24)
  expect held.chick.strength == 550
}

test "a ring needs a push, but the feeblest will do" {
  var game = after(nearly_cut(1), [:peck, :peck])
  game.beak = Spot { column: 0, row: 4 }
  game.act(:peck)
  expect game.weakest.hold == 0 and game.stage is :hatching

  game.act(:push)
  expect game.news == :too_tired(:push)
  while not game.chick.can(:push) or game.chick.pulse() > 20 { game.tick() }
  expect after(game, [:push]).stage is :hatched
}

test "off the green, a push takes the cap off if it's strong enough, and is otherwise held back" {
  // Each bridge holds 4. The push is 5 in the trough, 23 just before the green and 21 just after.
  (phase, most_bridges) = each((0, 1), (11, 3), (15, 5), (20, 5), (23, 1))
  bridges = each(0..=6)
  var game = nearly_cut(bridges)
  while game.chick.phase != phase { game.tick() }
  pushed = after(game, [:push])
  if bridges <= most_bridges {
    expect pushed.stage is :hatched
  } else {
    expect pushed.stage is :hatching and pushed.news == :held_back and pushed.chick == game.chick
  }
}

test "the chick turns across the seam, and can't tilt off the map" {
  expect after(Game.new(hen(1)), [:right; 18]).beak == Spot { column: 0, row: 4 }
  expect after(Game.new(hen(1)), [:left; 19]).beak == Spot { column: 35, row: 4 }
  expect after(Game.new(hen(1)), [:up; 9]).beak.row == 0
  expect after(Game.new(hen(1)), [:down; 9]).beak.row == 8
}

test "the clock starts at the first action, and stops at hatching" {
  var game = nearly_cut(0)
  for _ in 0..2400 { game.tick() }
  expect game.time == 0s and game.chick.breath == chick.full

  game.act(:up)
  for _ in 0..30 { game.tick() }
  game.act(:push)
  game.tick()
  expect game.stage is :hatched and game.time == 1500ms
}

test "a hole's air fades with distance" {
  holed = after(nearly_cut(1), [:peck])
  expect holed.news is some(:pecked(peck)) and peck.opened_hole
  expect nearly_cut(1).air() == 0 and holed.air() == 8
  expect after(holed, [:left; 7]).air() == 5 and after(holed, [:left; 18]).air() == 0
}

test "the chick breathes from every hole, even across the seam" {
  var game = nearly_cut(0)
  for column in [34, 35] {
    game.beak = Spot { column, row: 4 }
    game.act(:peck)
  }

  game.act(:right)
  breath = game.chick.breath
  game.tick()
  expect game.air() == 7 + 8 and game.chick.breath == breath + 15 - 4
}

// Rests until a peck would have this force, and then makes it.
fn Game.peck_with(edit self, force: Int, spot: Spot) {
  (@chick, @beak) = (Chick.new(), spot)
  while @chick.force(:peck) != force { @tick() }
  @act(:peck)
}

test "a goose gets air only by a firm peck on a cracked pore" {
  var game = Game.new(goose(each(1, 2, 3)))
  start = game.beak
  for _ in 0..2 { game.peck_with(16, start) }
  expect game.chick.strength == 800 and game.shell.holes().is_empty()

  pore = game.shell.pores[each(0..4)]
  game = Game.new(game.egg)
  game.peck_with(16, pore)
  expect game.shell.at(pore).is_cracked() and game.air() == 0
  game.peck_with(4, pore)
  expect game.shell.holes().is_empty() and game.air() == 0
  game.peck_with(5, pore)
  expect game.shell.holes() == [pore] and game.air() == 8
}

test "a dozing chick does nothing" (action: Action) {
  var game = after(nearly_cut(0), [:up])
  while not game.chick.is_dozing() { game.tick() }
  next = after(game, [action])
  expect next.stage is :hatching and next.beak == game.beak and next.shell == game.shell
}

test "however badly it has been paced, a chick can hatch" (egg: Egg, moves: [(Action, u8)]) {
  set_time_limit(120s)
  var game = Game.new(egg)
  for (action, pause) in moves {
    game.act(action)
    for _ in 0..pause { game.tick() }
  }

  players.play(edit game, Habits {})
  expect game.stage is :hatched
}

fn average_time(habits: Habits, eggs: Int = 4) -> Duration {
  var total = 0s
  for seed in 0..eggs {
    var game = Game.new(hen(seed))
    players.play(edit game, habits)
    expect game.stage is :hatched
    total += game.time
  }

  total / eggs
}

test "timing, resting, holes and pushing early all pay off" {
  set_time_limit(120s)
  skilled = average_time(Habits {})
  expect 15s < skilled < 30s
  expect average_time(Habits { min_pulse: 40, max_pulse: 60 }) > skilled + 5s
  expect average_time(Habits { peck_strength: 0 }) > skilled + 5s
  expect average_time(Habits { opens_holes: false }) > skilled + 5s
  expect average_time(Habits { breaks_bridges: false }) > skilled + 5s
  expect average_time(Habits { min_pulse: 0, peck_strength: 0 }) > skilled * 2
}

// README.md's advice rests on this. Each player differs from the first in one way only.
test "the middle row beats following pale or dark shell, and a gap of two beats one or five" {
  set_time_limit(240s)
  advised = average_time(Habits { sweep: Sweep {} }, eggs: 10)
  expect advised < 25s
  expect average_time(Habits { sweep: Sweep { route: :palest } }, eggs: 10) > advised
  expect average_time(Habits { sweep: Sweep { route: :darkest } }, eggs: 10) > advised + 5s
  expect average_time(Habits { sweep: Sweep { gap: 1 } }, eggs: 10) > advised
  expect average_time(Habits { sweep: Sweep { gap: 5 } }, eggs: 10) > advised
}

// Records are compared across releases, so an egg has to go on playing the same way.
test "a hen's egg takes the time, and breaks in the way, that it always has" {
  (seed, time, checksum) = each(
    (0, 20250ms, 214318),
    (1, 21300ms, 203798),
    (999_999, 19350ms, 201293),
    (Int.min_value(), 31950ms, 188224),
  )

  var game = Game.new(hen(seed))
  players.play(edit game, Habits {})
  expect game.time == time
  expect grid.all_spots.sum(spot => game.shell.at(spot).uncut * (spot.column * 9 + spot.row))
    == checksum
}

// The times on eggs 100 to 139, which README.md quotes from.
fn trial(kind: Kind, habits: Habits) -> List<Duration> {
  List.filled_by(40, at => {
    var game = Game.new(Egg { kind, seed: 100 + at })
    players.play(edit game, habits)
    expect game.stage is :hatched and (habits.opens_holes or game.shell.holes().is_empty())
    game.time
  })
}

fn mean_tenths(times: [Duration]) -> Int { (times.sum(time => time.ms()) / times.size + 50) / 100 }

const tenths_along_vein = 200

test "a player who follows a duck's vein mostly earns silver" {
  set_time_limit(240s)
  times = trial(:duck, Habits { sweep: Sweep { route: :vein } })
  expect mean_tenths(times) == tenths_along_vein
  expect times.count(time => time < 25s) == 37
}

test "following the vein takes a fifth less time than keeping to any one row" {
  set_time_limit(240s)
  row = each(0..grid.rows)
  tenths = mean_tenths(trial(:duck, Habits { sweep: Sweep { route: :row(row) } }))
  expect tenths == [371, 338, 317, 308, 282, 315, 313, 336, 360][row]
  expect 5 * tenths_along_vein <= 4 * tenths
}

test "opening a goose's pores takes a fifth less time than opening none, and mostly earns silver" {
  set_time_limit(360s)
  with_pores = trial(:goose, Habits { sweep: Sweep {} })
  without = trial(:goose, Habits { sweep: Sweep {}, opens_holes: false })
  expect 5 * mean_tenths(with_pores) <= 4 * mean_tenths(without)
  expect (mean_tenths(with_pores), mean_tenths(without)) == (343, 628)
  expect with_pores.all(time => time < 45s)
}
