// Makes new shells. Eggs of one kind have the same amount of thin and thick shell, so that hatching
// times can be compared, but it lies in different places.
import random { Rng }
import ./egg { Kind }
import ./grid { Spot, all_spots, columns }
import ./shell { Cell, Shell, Thickness, max_thickness }

// The cells are shared equally among these, from the thinnest patch to the thickest.
const hen_thicknesses: [Thickness] = [2, 2, 3, 3, 4, 4, 5, 6, 7]
const goose_thicknesses: [Thickness] = [4, 5, 5, 6, 6, 6, 7, 7, 7]

const vein_thickness = 2

// A vein falls and rises in turn, for an equal share of the way round each time.
const vein_legs = 4
const leg_columns = columns / vein_legs

const pore_count = 4
const min_pore_gap = 6
const pore_rows: [grid.Row] = [1, 2, 3, 5, 6, 7]

const patch_count = 40
const patch_radius = 4

pub table thinnest(kind: Kind) -> Thickness {
  :hen   => hen_thicknesses[0]
  :duck  => vein_thickness
  :goose => goose_thicknesses[0]
}

pub table has_vein(kind: Kind) -> Bool {
  :duck          => true
  :hen or :goose => false
}

pub fn is_vein(kind: Kind, cell: Cell) -> Bool {
  has_vein(kind) and cell.thickness == vein_thickness
}

// A round swelling in the shell, or a dip if its height is negative.
type Patch { center: Spot, height: F64 }

fn Patch.height_at(self, spot: Spot) -> F64 {
  across = F64(spot.distance(Spot { ..@center, row: spot.row }))
  down = F64(spot.row - @center.row)
  @height * max(F64(patch_radius) - (across * across + down * down).sqrt(), 0.0)
}

// The shell tends to thicken toward the top and bottom of the map, so good routes stay off its
// edges.
fn edge_height(spot: Spot) -> F64 { 0.2 * F64((spot.row - grid.rows / 2).pow(2)) }

pub fn lay(kind: Kind, edit rng: Rng) -> Shell {
  claim if kind == :goose { are_well_placed(result.pores) } else { result.pores.is_empty() }

  match kind {
    :hen => {
      thickness_at = scatter_patches(edit rng, hen_thicknesses)
      Shell.new(spot => thickness_at[spot])
    }
    :duck => {
      vein = wind_vein(edit rng)
      Shell.new(spot => if vein.has(spot) { vein_thickness } else { max_thickness })
    }
    :goose => {
      thickness_at = scatter_patches(edit rng, goose_thicknesses)
      Shell.new(spot => thickness_at[spot], place_pores(edit rng))
    }
  }
}

fn scatter_patches(edit rng: Rng, thicknesses: [Thickness]) -> Map<Spot, Thickness> {
  patches = List.filled_by(patch_count, _ => {
    Patch { center: all_spots[rng.below(all_spots.size)], height: 2.0 * rng.float() - 1.0 }
  })

  heights = all_spots.map(spot => {
    (spot, edge_height(spot) + patches.sum(patch => patch.height_at(spot)) + rng.float())
  })

  var thickness_at = Map<Spot, Thickness>()
  for rank, (spot, _) in heights.sorted_by(((_, height)) => height) {
    thickness_at[spot] = thicknesses[rank * thicknesses.size / all_spots.size]
  }

  thickness_at
}

// Returns a ring with one cell in each column. It turns in the top three rows and the bottom three,
// so it winds over at least five.
fn wind_vein(edit rng: Rng) -> List<Spot> {
  turns = List.filled_by(vein_legs, leg => {
    if leg % 2 == 0 { rng.between(0, 2) } else { rng.between(6, 8) }
  })

  var vein = List<Spot>(), tip = Spot { column: rng.below(columns), row: turns[0] }
  for leg in 0..vein_legs {
    // Each slope is unbroken. A vein that lingered near the middle row would pay a player who never
    // left it.
    drop = turns[(leg + 1) % vein_legs] - turns[leg]
    slope_start = rng.between(0, leg_columns - drop.abs())
    for step in 0..leg_columns {
      down = if slope_start <= step < slope_start + drop.abs() { drop.sign() } else { 0 }
      tip = Spot { column: grid.wrap(tip.column + 1), row: tip.row + down }
      vein.push(tip)
    }
  }

  vein
}

spec fn are_well_placed(pores: [Spot]) -> Bool {
  pores.size == 4 and every at, pore in pores {
    pore.row != 4
      and every other in pores[..at] { 6 <= (pore.column - other.column).abs() <= columns - 6 }
  }
}

// Each pore has an equal share of the way round, and keeps clear of the next one's.
fn place_pores(edit rng: Rng) -> List<Spot> {
  claim are_well_placed(result)

  share = columns / pore_count
  first_column = rng.below(columns)
  var pores = List<Spot>()
  for pore in 0..pore_count {
    column = grid.wrap(first_column + pore * share + rng.between(0, share - min_pore_gap))
    pores.push(Spot { column, row: pore_rows[rng.below(pore_rows.size)] })
  }

  pores
}
