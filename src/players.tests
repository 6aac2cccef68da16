// Players for tests. They go by what the screen shows, and press one key in every third tick.
import ./game { Action, Game }
import ./grid { Spot }
import ./shelf { Hatchling }
import ./shell { Shell }

pub data Habits {
  // It pecks only while the pulse is in this range.
  min_pulse: Int = 100,
  max_pulse: Int = 100,
  opens_holes: Bool = true,
  // It rests until it has this much strength.
  peck_strength: Int = 750,
  // Otherwise it cuts a whole ring before it pushes.
  breaks_bridges: Bool = true,
}

fn toward(beak: Spot, target: Spot) -> Action? {
  if beak.column != target.column {
    if grid.wrap(target.column - beak.column) <= grid.columns / 2 { :right } else { :left }
  } else if beak.row != target.row {
    if target.row > beak.row { :down } else { :up }
  } else {
    none
  }
}

// Aims a little way into the nearest bridge, so that the crack runs both ways along it.
fn next_cut(game: Game) -> Spot? {
  bridges = game.weakest.spots.filter(spot => not game.shell.at(spot).is_cracked())
  bridges.min_by(spot => {
    is_beside_crack = game.weakest.spots.any(other => {
      other.distance(spot) <= 1 and game.shell.at(other).is_cracked()
    })

    (is_beside_crack, spot.distance(game.beak), spot.column)
  })
}

pub fn choose(game: Game, habits: Habits) -> Action? {
  chick = game.chick
  is_on_time = habits.min_pulse <= chick.pulse() <= habits.max_pulse
  if game.yields_to(if habits.breaks_bridges { 20 } else { 0 }) {
    is_ready = chick.can(:push) and game.yields_to(chick.force(:push))
    return if is_ready { :push } else { none }
  }

  wants_hole = habits.opens_holes and game.air() < 5 and chick.breath < 750
  is_on_crack = game.shell.at(game.beak).is_cracked()
  if not (wants_hole and is_on_crack) and toward(game.beak, try next_cut(game)) is some(move) {
    return move
  }

  if is_on_time and chick.can(:peck) and chick.strength >= habits.peck_strength {
    :peck
  } else {
    none
  }
}

// Plays until the chick is out, or gives up after ten minutes.
pub fn play(edit game: Game, habits: Habits) {
  for _ in 0..4000 {
    if choose(game, habits) is some(action) { game.act(action) }
    if game.stage is :hatched { return }
    for _ in 0..3 { game.tick() }
  }
}

// Returns a chick that took this long to get out of an even shell.
pub fn hatchling(time: Duration) -> Hatchling {
  Hatchling {
    seed: 0,
    time,
    hatched_at: Moment.epoch(),
    shell: Shell.new(_ => 4),
    rim: [4; grid.columns],
  }
}

pub table key_for(action: Action) -> Str {
  :left  => "h"
  :right => "l"
  :up    => "k"
  :down  => "j"
  :peck  => " "
  :push  => "\r"
}
