fn laid(kind: Kind, seed: Int) -> Shell {
  var rng = random.new(seed)
  lay(kind, edit rng)
}

test "every new egg is whole, and has the same amount of shell as others of its kind" (seed: Int) {
  // How many cells there are of each thickness, from 1 to 7.
  (kind, counts) = each(
    (Kind.hen, [0, 72, 72, 72, 36, 36, 36]),
    (:duck, [0, 36, 0, 0, 0, 0, 288]),
    (:goose, [0, 0, 0, 36, 72, 108, 108]),
  )
  shell = laid(kind, seed)
  expect all_spots.all(spot => shell.at(spot).uncut == shell.at(spot).thickness)
  expect shell.holes().is_empty()
  for at, count in counts {
    expect all_spots.count(spot => shell.at(spot).thickness == at + 1) == count
  }
}

test "a kind and a seed choose the egg" {
  (kind, other) = (each(Kind.all), each(Kind.all))
  expect (laid(kind, 1) == laid(other, 1)) == (kind == other)
  expect laid(kind, 1) != laid(other, 2)
}

test "hen egg 1 has the middle row that it has always had" {
  shell = laid(:hen, 1)
  middle = all_spots.filter(spot => spot.row == 4).map(spot => "{shell.at(spot).thickness}")
  expect middle.join("") == "322333332223222223576532222222345764"
}

// The pale cells of a duck's egg, from left to right.
fn vein_of(seed: Int) -> List<Spot> {
  shell = laid(:duck, seed)
  all_spots.filter(spot => shell.at(spot).thickness <= 3)
}

test "a duck's vein winds over at least five rows, and closes across the seam" (seed: Int) {
  vein = vein_of(seed)
  expect vein.size == columns and Set.of(vein.map(spot => spot.row)).size >= 5
  for column, spot in vein {
    expect spot.column == column and spot.distance(vein[(column + 1) % columns]) == 1
  }
}

test "a vein's course differs between eggs" {
  expect Set.of(List.filled_by(40, at => vein_of(100 + at))).size == 40
}

test "only a goose has pores: four, off the middle row, and six columns apart either way" (
  seed: Int,
) {
  expect laid(:hen, seed).pores.is_empty() and laid(:duck, seed).pores.is_empty()

  pores = laid(:goose, seed).pores
  expect pores.size == 4 and pores.all(pore => pore.row != 4)
  for at, pore in pores {
    expect pores[..at].all(other => 6 <= (pore.column - other.column).abs() <= 30)
  }
}
