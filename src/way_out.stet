// Proves that a chick can still hatch, however it has been played, by giving a slow way out that
// works from any game at all. It uses only ticks and the player's own moves. The program never
// calls it.
import ./egg { Egg }
import ./game { Game }
import ./grid { Row, Spot, columns }
import ./ring { hold_along, is_ring, is_trail, seam_crossings }
import ./shell { Shell, has_not_healed, has_same_holes, max_thickness }

// Turns to the seam, cracks every cell of the beak's row, and pushes. It opens no hole, so a goose
// needs none of its pores.
pub fn hatch(edit game: Game) {
  require game.stage != :hatched

  claim game.stage == :hatched
  claim has_same_holes(old game.shell, game.shell)

  spec row = game.beak.row
  for column in game.beak.column..columns {
    invariant game.stage != :hatched and game.beak == Spot { column: column % columns, row }

    turn_right(edit game)
  }

  for column in 0..columns {
    invariant game.stage != :hatched and game.beak == Spot { column: column % columns, row }
    invariant has_same_holes(old game.shell, game.shell)
    invariant every spot: Spot {
      if spot.row == row and spot.column < column { game.shell.at(spot).uncut == 0 }
    }

    crack_one_cell(edit game)
    turn_right(edit game)
  }

  rest(edit game)
  proof cracked_row_is_a_ring(game.shell, row, columns)
  game.act(:push)
}

// Waits until the chick is awake and fit for its greatest effort. That wait always ends.
fn rest(edit game: Game) {
  proved require game.stage != :hatched

  claim terminates
  claim game.chick.can(:push)
  claim game.stage == old game.stage and game.shell == old game.shell and game.beak == old game.beak

  while not game.chick.can(:push) {
    decreases game.chick.ticks_to_recover()

    game.tick()
  }
}

fn turn_right(edit game: Game) {
  proved require game.stage != :hatched

  claim game.stage != :hatched and game.shell == old game.shell
  claim game.beak == Spot { ..old game.beak, column: grid.wrap(old game.beak.column + 1) }

  rest(edit game)
  game.act(:right)
}

fn crack_one_cell(edit game: Game) {
  proved require game.stage != :hatched

  claim game.stage != :hatched and game.beak == old game.beak
  claim game.shell.at(game.beak).uncut == 0 and has_not_healed(old game.shell, game.shell)
  claim has_same_holes(old game.shell, game.shell)

  for pecks in 0..max_thickness {
    invariant game.stage != :hatched and game.beak == old game.beak
    invariant game.shell.at(game.beak).uncut <= max_thickness - pecks
    invariant has_not_healed(old game.shell, game.shell)
      and has_same_holes(old game.shell, game.shell)

    if game.shell.at(game.beak).is_cracked() { return }
    rest(edit game)
    game.act(:peck)
  }
}

// The trail that starts at the seam and takes this many steps along a row.
spec fn along(row: Row, steps: Int) -> [Spot] {
  claim result.size == max(steps, 0) + 1

  if steps <= 0 { return [Spot { column: 0, row }] }
  along(row, steps - 1) + [Spot { column: steps % columns, row }]
}

proof fn cracked_row_is_a_ring(shell: Shell, row: Row, steps: Int) {
  require 0 <= steps <= columns
  require every spot: Spot {
    if spot.row == row { shell.at(spot).uncut == 0 }
  }

  spec spots = along(row, steps)
  claim is_trail(spots) and hold_along(shell, spots) == 0
  claim spots[0] == Spot { column: 0, row }
    and spots[steps] == Spot { column: steps % columns, row }
  claim if steps < columns { seam_crossings(spots) == 0 } else { is_ring(spots) }

  if steps > 0 { cracked_row_is_a_ring(shell, row, steps - 1) }
}

test "the slow way gets an exhausted chick out" {
  set_time_limit(120s)
  var game = Game.new(Egg { kind: each(egg.Kind.all), seed: 1 })
  while game.chick.can(:turn) { game.act(:left) }
  while not game.chick.is_dozing() { game.tick() }
  hatch(edit game)
  expect game.stage is :hatched and game.shell.holes().is_empty()
}
