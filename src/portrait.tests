import ./players

fn orange_pixels(frame: Frame) -> Int {
  orange = ink(paint.orange).color
  frame.runs()
    .sum(line => line.count(run => run.style.color == orange or run.style.background == orange))
}

test "the beak shows only through a crack" (beak: Spot, egg: Egg) {
  var shell = Shell.new(_ => 3), frame = Frame.new((width, height / 2))
  draw_egg(edit frame, 0, frame.rows - 1, shell, egg, beak)
  expect orange_pixels(frame) == 0

  _ = shell.cut(beak, 3)
  draw_egg(edit frame, 0, frame.rows - 1, shell, egg, beak)
  expect orange_pixels(frame) == 1
}

test "only a crack shows dark from outside" (spot: Spot, egg: Egg) {
  var shell = Shell.new(_ => 3)
  whole = surface(shell, egg, spot.column, map_top + spot.row)
  expect whole == tint(egg) or (egg.kind is :goose and whole == freckle_color)
  _ = shell.cut(spot, 2)
  expect surface(shell, egg, spot.column, map_top + spot.row) == whole
  _ = shell.cut(spot, 1)
  expect surface(shell, egg, spot.column, map_top + spot.row) == crack_color
}

test "a shell can be drawn however it broke" (rim: [Row; columns], lift: Lift, has_chick: Bool) {
  var frame = Frame.new((width, height / 2))
  draw_broken(
    edit frame,
    0,
    frame.rows - 1,
    Hatchling { ..players.hatchling(1s, each(Kind.all)), rim },
    lift,
    has_chick,
  )
  if not has_chick { expect orange_pixels(frame) == 0 }
}

test "a chick looks out from under its cap" (row: Row) {
  var frame = Frame.new((width, height / 2))
  hatchling = Hatchling { ..players.hatchling(1s, each(Kind.all)), rim: [row; columns] }
  draw_broken(edit frame, 0, frame.rows - 1, hatchling, max_lift, true)
  expect orange_pixels(frame) > 0
}

test "the egg's face goes on across the seam" {
  expect [-6, -1, 0, 1, 6].map(x => column_at(:hen, 0, x, 8)) == [29, 35, 0, 1, 7]
}

test "the kinds' pictures differ in outline, and have no color in common, whole or broken" (
  seed: Int,
) {
  is_whole = each(true, false)
  frames = Kind.all.map(kind => {
    var frame = Frame.new((width, height / 2))
    hatchling = Hatchling { ..players.hatchling(1s, kind), seed }
    if is_whole {
      draw_egg(edit frame, 0, frame.rows - 1, hatchling.shell, hatchling.egg(), grid.all_spots[0])
    } else {
      draw_broken(edit frame, 0, frame.rows - 1, hatchling, max_lift, false)
    }

    frame
  })

  outlines = frames.map(frame => frame.text().lines().map(line => line.trim().char_count()))
  colors = frames.map(frame => {
    frame.runs()
      .flat_map(line => line.filter(run => not run.text.is_blank()).map(run => run.style.color))
  })

  for (one, other) in [(0, 1), (0, 2), (1, 2)] {
    expect outlines[one] != outlines[other]
    expect not colors[one].any(color => colors[other].has(color))
  }
}
