import ./egg { Egg }
import ./grid { Column, all_spots, columns }
import ./laying

const middle = Spot { column: 18, row: 4 }

fn struck_once(take shell: Shell, seed: Int, spot: Spot, force: Size) -> Shell {
  var rng = random.new(seed)
  strike(edit shell, edit rng, spot, force)
  shell
}

fn cracks(shell: Shell) -> List<Spot> { all_spots.filter(spot => shell.at(spot).is_cracked()) }

test "cracks run farther through thin shell" (seed: Int) {
  expect cracks(struck_once(Shell.new(_ => 2), seed, middle, 18)).size == 9
  expect cracks(struck_once(Shell.new(_ => 6), seed, middle, 18)).size == 3
}

test "a crack is connected, and may wander off its row" {
  var wanderers = 0
  for seed in 0..100 {
    line = cracks(struck_once(Shell.new(_ => 4), seed, middle, 12))
    expect line.size == 3 and line.all(spot => spot.distance(middle) <= 1)
    if line.any(spot => spot.row != middle.row) { wanderers += 1 }
  }

  expect 50 < wanderers < 95
}

test "a crack prefers thin shell" {
  shell = Shell.new(spot => if spot.row == 3 { 2 } else { 7 })
  line =
    List.filled_by(100, seed => cracks(struck_once(shell, seed, middle, 18))).flat_map(it => it)
  expect line.count(spot => spot.row == 3) > 20 * line.count(spot => spot.row == 5)
}

test "a crack stops where it joins another, even across the seam" (seed: Int) {
  old_crack = Spot { column: 0, row: 5 }
  shell = struck_once(Shell.new(_ => 2), seed, old_crack, 2)
  after = struck_once(shell, seed, Spot { column: 35, row: 4 }, 18)
  expect cracks(after).filter(spot => spot.column < 18) == [old_crack]
}

fn damage(shell: Shell, from: Column, to: Column) -> Int {
  all_spots
    .filter(spot => from <= spot.column <= to)
    .sum(spot => shell.at(spot).thickness - shell.at(spot).uncut)
}

test "a peck's spare force is split between the two directions" (seed: Int) {
  shell = struck_once(Shell.new(_ => 3), seed, middle, 16)
  expect [damage(shell, 0, 17), damage(shell, 18, 18), damage(shell, 19, 35)] == [6, 3, 7]
}

test "a crack that meets another loses its share" (seed: Int) {
  blocked = struck_once(Shell.new(_ => 3), seed, Spot { column: 19, row: 4 }, 3)
  shell = struck_once(blocked, seed, middle, 16)
  expect damage(shell, 0, 17) == 6 and damage(shell, 19, 35) == 3
}

test "opening a hole uses up some of a peck, and pecking through one doesn't" (seed: Int) {
  cracked = struck_once(Shell.new(_ => 3), seed, middle, 3)
  expect damage(struck_once(cracked, seed, middle, 16), 0, 35) == 3 + 11

  holed = struck_once(cracked, seed, middle, 5)
  expect damage(struck_once(holed, seed, middle, 16), 0, 35) == 3 + 16
}

test "only a firm peck on a crack opens a hole" {
  cracked = struck_once(Shell.new(_ => 4), 1, middle, 18)
  expect cracked.holes().is_empty()
  expect struck_once(cracked, 1, middle, hole_force - 1) == cracked
  expect struck_once(cracked, 1, middle, hole_force).holes() == [middle]
}

test "where there are pores, a peck on any other crack is like a peck on a hole" (
  seed: Int,
  force: u8,
) {
  plain = struck_once(Shell.new(_ => 3), seed, middle, 3)
  holed = struck_once(struck_once(plain, seed, middle, hole_force), seed, middle, Size(force))

  cracked = struck_once(Shell.new(_ => 3, [Spot { column: 19, row: 3 }]), seed, middle, 3)
  after = struck_once(cracked, seed, middle, Size(force))
  expect after.holes().is_empty()
  expect all_spots.all(spot => after.at(spot).uncut == holed.at(spot).uncut)
}

test "a pore breaks and opens just as a cell of a hen's egg does" (seed: Int, forces: [u8]) {
  var plain = Shell.new(_ => 6), porous = Shell.new(_ => 6, [middle])
  for force in forces {
    plain = struck_once(plain, seed, middle, Size(force))
    porous = struck_once(porous, seed, middle, Size(force))
    expect all_spots.all(spot => plain.at(spot) == porous.at(spot))
  }
}

fn turned(spot: Spot, turn: Column) -> Spot {
  Spot { ..spot, column: (spot.column + turn) % columns }
}

test "it makes no difference where the seam is" (egg: Egg, turn: Column, pecks: [(Spot, u8)]) {
  var rng = random.new(egg.seed), shell = laying.lay(egg.kind, edit rng)
  pores = all_spots.filter(spot => shell.pores.has(turned(spot, turn)))
  var twin = Shell.new(spot => shell.at(turned(spot, turn)).thickness, pores), twin_rng = copy rng
  for (spot, force) in pecks {
    strike(edit shell, edit rng, turned(spot, turn), Size(force))
    strike(edit twin, edit twin_rng, spot, Size(force))
  }

  expect all_spots.all(spot => twin.at(spot) == shell.at(turned(spot, turn)))
}
