// Makes new shells. Every egg has the same amount of thin and thick shell, so that hatching times
// can be compared, but its patches lie in different places.
import random { Rng }
import ./grid { Spot, all_spots }
import ./shell { Shell, Thickness }

// The cells are shared equally among these, from the thinnest patch to the thickest.
const thicknesses: [Thickness] = [2, 2, 3, 3, 4, 4, 5, 6, 7]

const patch_count = 40
const patch_radius = 4

// A round swelling in the shell, or a dip if its height is negative.
type Patch { center: Spot, height: F64 }

fn Patch.height_at(self, spot: Spot) -> F64 {
  across = F64(spot.distance(Spot { ..@center, row: spot.row }))
  down = F64(spot.row - @center.row)
  @height * max(F64(patch_radius) - (across * across + down * down).sqrt(), 0.0)
}

// The shell tends to thicken toward the top and bottom of the map, so good routes stay off its
// edges.
fn edge_height(spot: Spot) -> F64 { 0.2 * F64((spot.row - grid.rows / 2).pow(2)) }

pub fn lay(edit rng: Rng) -> Shell {
  patches = List.filled_by(patch_count, _ => {
    Patch { center: all_spots[rng.below(all_spots.size)], height: 2.0 * rng.float() - 1.0 }
  })

  heights = all_spots.map(spot => {
    (spot, edge_height(spot) + patches.sum(patch => patch.height_at(spot)) + rng.float())
  })

  var thickness_at = Map<Spot, Thickness>()
  for rank, (spot, _) in heights.sorted_by(((_, height)) => height) {
    thickness_at[spot] = thicknesses[rank * thicknesses.size / all_spots.size]
  }

  Shell.new(spot => thickness_at[spot])
}
