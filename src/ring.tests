import random
import ./egg { Egg }
import ./grid { all_spots, columns }
import ./laying

// Returns a shell that's 3 thick, and cracked wherever the picture has a #.
fn drawn(picture: [Str]) -> Shell {
  var shell = Shell.new(_ => 3)
  for row, line in picture {
    for column, mark in line.bytes {
      if mark == '#' { _ = shell.cut(Spot { column, row }, 3) }
    }
  }

  shell
}

test "a whole shell holds all the way round" { expect weakest(drawn([])).hold == 3 * columns }

test "cracks join across the seam at an edge or a corner, but not two rows apart" {
  expect weakest(drawn(["####################################"])).hold == 0
  expect weakest(drawn([
    "##################..................",
    "..................##################",
  ])).hold == 0
  expect weakest(drawn([
    "############........................",
    "............############............",
    "........................############",
  ])).hold == 3
}

test "a crack in every column isn't a ring unless they're connected" {
  expect weakest(drawn([
    "####################................",
    "....................................",
    "....................................",
    "................####################",
  ])).hold == 12
}

test "a loop that crosses the seam twice doesn't circle the egg" {
  expect weakest(drawn([
    "###..............................###",
    "..#..............................#..",
    "###..............................###",
  ])).hold == 3 * 30
}

test "a ring may double back across the seam" {
  expect weakest(drawn([
    "###.......##########################",
    "...#......#.........................",
    "###.......#.......................##",
    "..........#......................#..",
    "##########........................##",
  ])).hold == 0
}

// A model that knows nothing of rings. It pulls the cap away from the rest of the egg, along
// strands of cells that share edges, and each cell bears as many strands as it has thickness left.
// The most strands that fit is the force that the shell can hold. Cell i is entered at node 2 * i
// and left at the node after that.
fn strands_that_fit(shell: Shell) -> Int {
  cap = 2 * all_spots.size
  base = cap + 1
  var room = List.filled(base + 1, Map<Int, Int>())
  for i, spot in all_spots {
    room[2 * i][2 * i + 1] = shell.at(spot).uncut
    above = if spot.row == 0 { cap } else { 2 * (i - 1) + 1 }
    below = if spot.row == rows - 1 { base } else { 2 * (i + 1) }
    room[above][2 * i] = 999
    room[2 * i + 1][below] = 999
    if spot.row > 0 { room[2 * i + 1][2 * (i - 1)] = 999 }
    for side in [i + rows, i - rows] { room[2 * i + 1][2 * side.floor_mod(all_spots.size)] = 999 }
  }

  var strands = 0
  while add_strand(edit room, cap, base) { strands += 1 }
  strands
}

fn add_strand(edit room: List<Map<Int, Int>>, cap: Int, base: Int) -> Bool {
  var came_from: List<Int?> = List.filled(room.size, none), frontier: List<Int> = [cap]
  came_from[cap] = cap
  while came_from[base] is none {
    node = frontier.pop() else return false
    for next, left in room[node] {
      if left > 0 and came_from[next] is none {
        came_from[next] = node
        frontier.push(next)
      }
    }
  }

  var at = base
  while at != cap and came_from[at] is some(before) {
    room[before].get_or_insert(at, 0) -= 1
    room[at].get_or_insert(before, 0) += 1
    at = before
  }

  true
}

test "the weakest ring holds just what the shell can bear" (egg: Egg, blows: u8) {
  var rng = random.new(egg.seed), shell = laying.lay(egg.kind, edit rng)
  for _ in 0..2 * Int(blows) {
    _ = shell.cut(all_spots[rng.below(all_spots.size)], rng.between(1, 9))
  }

  expect weakest(shell).hold == strands_that_fit(shell)
}
