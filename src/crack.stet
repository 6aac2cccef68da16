// What a peck does to the shell.
import random { Rng }
import ./grid { Spot }
import ./shell { Shell, has_not_healed, has_same_holes }

// The force that it takes to knock a hole through a crack.
pub const hole_force = 5

// A crack is this many times likelier to go straight on than to veer up, or down, in even shell.
const straight_odds = 2.0

pub spec fn opens_hole(shell: Shell, spot: Spot, force: Int) -> Bool {
  shell.at(spot).uncut == 0 and force >= 5 and (shell.pores.is_empty() or shell.pores.has(spot))
}

// Strikes one cell. Any force that's left after cracking it, or after opening a hole if it was
// cracked already and may have one, is shared between two cracks that run to the left and to the
// right.
pub fn strike(edit shell: Shell, edit rng: Rng, spot: Spot, force: Size) {
  claim terminates
  claim has_not_healed(old shell, shell)
  claim shell.at(spot).uncut == max((old shell).at(spot).uncut - force, 0)
  claim every other: Spot {
    shell.at(other).has_hole
      == ((old shell).at(other).has_hole or (other == spot and opens_hole(old shell, spot, force)))
  }

  struck = shell.at(spot)
  var spare = shell.cut(spot, force)
  if struck.is_cracked() and not struck.has_hole and shell.allows_hole(spot) {
    if force < hole_force { return }
    shell.open_hole(spot)
    spare = force - hole_force
  }

  run(edit shell, edit rng, spot, 1, spare - spare / 2)
  run(edit shell, edit rng, spot, -1, spare / 2)
}

// Runs a crack sideways until its force is spent or it joins another. It wanders toward thin shell.
fn run(edit shell: Shell, edit rng: Rng, from: Spot, right: i8, force: Size) {
  claim has_not_healed(old shell, shell)
  claim has_same_holes(old shell, shell)

  var tip = from, spare = force
  while spare > 0 {
    decreases spare

    ahead = [i8(-1), 0, 1].filter_map(down => tip.moved(right, down))
    if ahead.any(spot => shell.at(spot).is_cracked()) { return }

    odds = ahead.map(spot => {
      (if spot.row == tip.row { straight_odds } else { 1.0 }) / F64(shell.at(spot).uncut.pow(2))
    })

    tip = ahead[rng.weighted(odds) else panic("there's always uncut shell straight ahead")]
    spare = shell.cut(tip, spare)
  }
}
