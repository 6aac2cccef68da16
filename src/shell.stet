// An egg's shell, and the damage that has been done to it. Only this module can change a cell.
import bytes { Bytes }
import ./grid { Spot, columns, rows }

pub const max_thickness = 7

// Thickness, damage, pecks and pushes are all measured in the same unit of force.
pub type Thickness = Int where 1 <= it <= max_thickness

// `uncut` is the thickness that's left. Only a cell that's cracked through can have a hole.
pub data Cell { thickness: Thickness, uncut: Size, has_hole: Bool = false }
  where uncut <= thickness, uncut == 0 or not has_hole

pub fn Cell.is_cracked(self) -> Bool { @uncut == 0 }

// A shell that has pores can have holes only there. One with none can have them anywhere.
pub type Shell { cells: [[Cell; rows]; columns], pub readonly pores: List<Spot> = [] }
  claim @pores.is_empty() or every column in 0..columns {
    every row in 0..rows {
      if @cells[column][row].has_hole { @pores.has(Spot { column, row }) }
    }
  }
  claim every method { has_not_healed(old self, self) }

pub Shell is Bytes

pub spec fn has_not_healed(before: Shell, after: Shell) -> Bool {
  after.pores == before.pores and every spot: Spot {
    was = before.at(spot)
    now = after.at(spot)
    now.thickness == was.thickness and now.uncut <= was.uncut and (now.has_hole or not was.has_hole)
  }
}

pub spec fn has_same_holes(before: Shell, after: Shell) -> Bool {
  every spot: Spot { after.at(spot).has_hole == before.at(spot).has_hole }
}

pub fn Shell.new(thickness_at: fn(Spot) -> Thickness, pores: [Spot] = []) -> Shell {
  claim result.pores == pores

  var cells = [[Cell { thickness: 1, uncut: 1 }; rows]; columns]
  for spot in grid.all_spots {
    thickness = thickness_at(spot)
    cells[spot.column][spot.row] = Cell { thickness, uncut: thickness }
  }

  Shell { cells, pores }
}

pub fn Shell.at(self, spot: Spot) -> Cell { @cells[spot.column][spot.row] }

// Cuts as deep as the force allows, and returns the force that's left over.
pub fn Shell.cut(edit self, spot: Spot, force: Size) -> Size {
  claim @at(spot).uncut == max((old self).at(spot).uncut - force, 0)
  claim result == max(force - (old self).at(spot).uncut, 0)
  claim every other: Spot { other == spot or @at(other) == (old self).at(other) }

  edit cell = @cells[spot.column][spot.row]
  depth = min(force, cell.uncut)
  cell.uncut -= depth
  force - depth
}

pub fn Shell.has_closed_pore(self, spot: Spot) -> Bool {
  @pores.has(spot) and not @at(spot).has_hole
}

pub fn Shell.allows_hole(self, spot: Spot) -> Bool { @pores.is_empty() or @pores.has(spot) }

pub fn Shell.open_hole(edit self, spot: Spot) {
  require @at(spot).is_cracked()
  proved require @allows_hole(spot)

  @cells[spot.column][spot.row].has_hole = true
}

pub fn Shell.holes(self) -> List<Spot> { grid.all_spots.filter(spot => @at(spot).has_hole) }

test "light blows add up to a crack" {
  var shell = Shell.new(_ => 5)
  spot = Spot { column: 3, row: 2 }
  expect shell.cut(spot, 3) == 0 and not shell.at(spot).is_cracked()
  expect shell.cut(spot, 3) == 1 and shell.at(spot).is_cracked()
  expect shell.holes().is_empty()

  shell.open_hole(spot)
  expect shell.holes() == [spot]
}
