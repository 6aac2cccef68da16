// The unrolled map of an egg. Its left and right edges meet at the seam, so the first column is
// beside the last. The cap is above the top row, and the rest of the egg is below the bottom one.

pub const columns = 36
pub const rows = 9

pub type Column = Int where 0 <= it < columns
pub type Row = Int where 0 <= it < rows

pub data Spot { column: Column, row: Row }

// Returns the column that's reached from column 0 by this many steps to the right.
pub fn wrap(steps: Int) -> Column { steps.floor_mod(columns) }

// Returns the spot that's this far to the right and down, or none if it's above or below the map.
pub fn Spot.moved(self, right: i8, down: i8) -> Spot? {
  // A step that crosses the seam is like any other.
  claim (result is none) == not (0 <= @row + down < rows)
  claim if result is some(to) {
    to.row == @row + down and (to.column - @column - right) % columns == 0
  }

  Spot { column: wrap(@column + right), row: try Row.of(@row + down) }
}

// Two spots touch if they share an edge or a corner. A spot also touches itself.
pub spec fn touches(a: Spot, b: Spot) -> Bool {
  (a.row - b.row).abs() <= 1 and ((a.column - b.column).abs() <= 1 or spans_seam(a, b))
}

pub spec fn spans_seam(a: Spot, b: Spot) -> Bool {
  (a.column == 0 and b.column == columns - 1) or (a.column == columns - 1 and b.column == 0)
}

// Returns how many steps it takes to get to the other spot, by the shorter way around.
pub fn Spot.distance(self, other: Spot) -> Size {
  claim (result <= 1) == touches(self, other)

  apart = (@column - other.column).abs()
  max(min(apart, columns - apart), (@row - other.row).abs())
}

pub const all_spots: List<Spot> =
  List.filled_by(columns * rows, at => { Spot { column: at / rows, row: at % rows } })

expect Spot { column: 35, row: 4 }.moved(1, -1) == Spot { column: 0, row: 3 }
expect Spot { column: 0, row: 4 }.moved(-1, 1) == Spot { column: 35, row: 5 }
expect Spot { column: 7, row: 0 }.moved(0, -1) is none
expect Spot { column: 7, row: 8 }.moved(0, 1) is none
expect Spot { column: 34, row: 4 }.distance(Spot { column: 1, row: 5 }) == 3
