fn laid_from(seed: Int) -> Shell {
  var rng = random.new(seed)
  lay(edit rng)
}

test "every new egg is whole, and has the same amount of shell" (seed: Int) {
  shell = laid_from(seed)
  expect all_spots.all(spot => shell.at(spot).uncut == shell.at(spot).thickness)
  expect shell.holes().is_empty()
  expect all_spots.sum(spot => shell.at(spot).thickness) == 4 * all_spots.size
}

test "a seed chooses the egg" {
  expect laid_from(1) == laid_from(1) and laid_from(1) != laid_from(2)
}

test "egg 1 has the middle row that it has always had" {
  shell = laid_from(1)
  middle = all_spots.filter(spot => spot.row == 4).map(spot => "{shell.at(spot).thickness}")
  expect middle.join("") == "322333332223222223576532222222345764"
}
