// Players for tests.
import ./app { App }
import ./egg { Egg, Kind }
import ./game { Action, Game }
import ./grid { Row, Spot }
import ./hatchling { Hatchling }
import ./shell { Shell }
import ./shelves { shelf_of }

pub fn hen(seed: Int) -> Egg { Egg { kind: :hen, seed } }
pub fn duck(seed: Int) -> Egg { Egg { kind: :duck, seed } }
pub fn goose(seed: Int) -> Egg { Egg { kind: :goose, seed } }

pub type Route = row(Row) | palest | darkest | vein

// Works its way to the right, and pecks `gap` columns beyond the farthest crack.
pub data Sweep { route: Route = :row(grid.rows / 2), gap: Int = 2 }

pub data Habits {
  // How it cuts until the bridges are marked. With none it follows the weakest ring from the start,
  // though the screen doesn't show that.
  sweep: Sweep? = none,
  // It pecks only while the pulse is in this range.
  min_pulse: Int = 100,
  max_pulse: Int = 100,
  opens_holes: Bool = true,
  // It rests until it has this much strength.
  peck_strength: Int = 750,
  // Otherwise it cuts a whole ring before it pushes.
  breaks_bridges: Bool = true,
}

pub fn toward(beak: Spot, target: Spot) -> Action? {
  if beak.column != target.column {
    if grid.wrap(target.column - beak.column) <= grid.columns / 2 { :right } else { :left }
  } else if beak.row != target.row {
    if target.row > beak.row { :down } else { :up }
  } else {
    none
  }
}

// The thickness of a cell and of those on each side of it.
fn darkness(shell: Shell, spot: Spot) -> Int {
  [i8(-1), 0, 1].filter_map(right => spot.moved(right, 0)).sum(near => shell.at(near).thickness)
}

// Goes only by what the map shows.
fn Sweep.next_cut(self, game: Game) -> Spot? {
  // The first crack may have run this far back from where the beak began.
  tail = grid.columns / 2 - 6
  cracks = grid.all_spots.filter(spot => game.shell.at(spot).is_cracked())
  tip = cracks.max_by(spot => grid.wrap(spot.column - tail))
  ahead = if tip is some(spot) {
    Spot { ..spot, column: grid.wrap(spot.column + @gap) }
  } else {
    Spot { column: grid.columns / 2, row: grid.rows / 2 }
  }

  // It stays within a row of the crack, so that the next one can join it.
  choices = grid.all_spots
    .filter(spot => spot.column == ahead.column and (tip is none or spot.distance(ahead) <= 1))
    .sorted_by(spot => spot.distance(ahead))
  match @route {
    // If it has been all the way round and there are still no marks, it fills in the gaps.
    :row(row) => grid.all_spots
      .filter(spot => spot.row == row and not game.shell.at(spot).is_cracked())
      .min_by(spot => grid.wrap(spot.column - ahead.column))
    :palest => choices.min_by(spot => darkness(game.shell, spot))
    :darkest => choices.min_by(spot => -darkness(game.shell, spot))
    :vein => grid.all_spots
      .filter(spot => spot.column == ahead.column)
      .min_by(spot => game.shell.at(spot).thickness)
  }
}

fn next_cut(game: Game, habits: Habits) -> Spot? {
  if habits.sweep is some(sweep) and game.weakest.bridges(game.shell).size > 18 {
    return sweep.next_cut(game)
  }

  // Aim a little way into the nearest bridge, so that the crack runs both ways along it.
  bridges = game.weakest.spots.filter(spot => not game.shell.at(spot).is_cracked())
  bridges.min_by(spot => {
    is_beside_crack = game.weakest.spots.any(other => {
      other.distance(spot) <= 1 and game.shell.at(other).is_cracked()
    })

    (is_beside_crack, spot.distance(game.beak), spot.column)
  })
}

// Where to open a hole before the next cut, if anywhere.
fn next_hole(game: Game) -> Spot? {
  is_on_crack = game.shell.at(game.beak).is_cracked()
  if game.shell.pores.is_empty() {
    return if is_on_crack and game.air() < 5 and game.chick.breath < 750 { game.beak } else { none }
  }

  // It opens each pore as it comes near.
  game.shell.pores.first_where(
    pore => not game.shell.at(pore).has_hole and pore.distance(game.beak) <= 3
  )
}

fn choose(game: Game, habits: Habits) -> Action? {
  chick = game.chick
  is_on_time = habits.min_pulse <= chick.pulse() <= habits.max_pulse
  if game.yields_to(if habits.breaks_bridges { 20 } else { 0 }) {
    is_ready = chick.can(:push) and game.yields_to(chick.force(:push))
    return if is_ready { :push } else { none }
  }

  target = if habits.opens_holes and next_hole(game) is some(hole) {
    hole
  } else {
    try next_cut(game, habits)
  }

  if toward(game.beak, target) is some(move) { return move }

  if is_on_time and chick.can(:peck) and chick.strength >= habits.peck_strength {
    :peck
  } else {
    none
  }
}

// A player presses at most one key in this many ticks.
const ticks_per_key = 3

// `game` is as it was just before the move, which came `ticks_before` ticks after the previous one.
pub data Move { game: Game, ticks_before: Int, action: Action }

fn play_and_tell(edit game: Game, habits: Habits, on_move: fn(Game, Int, Action)) {
  var ticks_before = 0
  for _ in 0..4000 {
    if choose(game, habits) is some(action) {
      on_move(game, ticks_before, action)
      game.act(action)
      ticks_before = 0
    }

    if game.stage is :hatched { return }
    for _ in 0..ticks_per_key { game.tick() }
    ticks_before += ticks_per_key
  }
}

// Plays until the chick is out, or gives up after ten minutes.
pub fn play(edit game: Game, habits: Habits) {
  play_and_tell(edit game, habits, (_, _, _) => {})
}

// Returns the moves that hatch this game's chick, for a test to look at or to make again.
pub fn moves(take game: Game, habits: Habits = Habits {}) -> List<Move> {
  var made = List<Move>()
  play_and_tell(edit game, habits, (before, ticks_before, action) => {
    made.push(Move { game: before, ticks_before, action })
  })

  if game.stage is not :hatched { panic("the player gave up") }
  made
}

// Returns an app whose shelf has these chicks, and can be written.
pub fn app_in(egg: Egg, hatchlings: [Hatchling] = []) -> App {
  App.new(egg, shelf_of(hatchlings), is_read_only: false)
}

// Plays the app's egg to the end, with no screen.
pub fn hatch_in(edit app: App) {
  app.keep_time(app.ticker.read_at, true)
  for move in moves(app.game) {
    app.keep_time(app.ticker.read_at + game.tick_time * move.ticks_before, true)
    app.act(move.action, Clock.now())
  }
}

// Returns a chick that took this long to get out of an even shell.
pub fn hatchling(time: Duration, kind: Kind = :hen) -> Hatchling {
  Hatchling {
    kind,
    seed: 0,
    time,
    hatched_at: Moment.epoch(),
    shell: Shell.new(_ => 4, if kind is :goose { Game.new(goose(0)).shell.pores } else { [] }),
    rim: [4; grid.columns],
  }
}

pub table key_for(action: Action) -> Str {
  :left  => "h"
  :right => "l"
  :up    => "k"
  :down  => "j"
  :peck  => " "
  :push  => "\r"
}
