import ./players

fn orange_pixels(frame: Frame) -> Int {
  orange = ink(paint.orange).color
  frame.runs()
    .sum(line => line.count(run => run.style.color == orange or run.style.background == orange))
}

test "the beak shows only through a crack" (beak: Spot, seed: Int) {
  var shell = Shell.new(_ => 3), frame = Frame.new((width, height / 2))
  draw_egg(edit frame, 0, frame.rows - 1, shell, seed, beak)
  expect orange_pixels(frame) == 0

  _ = shell.cut(beak, 3)
  draw_egg(edit frame, 0, frame.rows - 1, shell, seed, beak)
  expect orange_pixels(frame) == 1
}

test "only a crack shows dark from outside" (spot: Spot, seed: Int) {
  var shell = Shell.new(_ => 3)
  _ = shell.cut(spot, 2)
  expect surface(shell, seed, spot.column, map_top + spot.row) == tint(seed)
  _ = shell.cut(spot, 1)
  expect surface(shell, seed, spot.column, map_top + spot.row) == crack_color
}

test "a shell can be drawn however it broke" (rim: [Row; columns], lift: Lift, has_chick: Bool) {
  var frame = Frame.new((width, height / 2))
  draw_broken(
    edit frame,
    0,
    frame.rows - 1,
    Hatchling { ..players.hatchling(1s), rim },
    lift,
    has_chick,
  )
  if not has_chick { expect orange_pixels(frame) == 0 }
}

test "a chick looks out from under its cap" (row: Row) {
  var frame = Frame.new((width, height / 2))
  hatchling = Hatchling { ..players.hatchling(1s), rim: [row; columns] }
  draw_broken(edit frame, 0, frame.rows - 1, hatchling, max_lift, true)
  expect orange_pixels(frame) > 0
}

test "the egg's face goes on across the seam" {
  expect [-6, -1, 0, 1, 6].map(x => column_at(0, x, 8)) == [29, 35, 0, 1, 7]
}
