// The chicks, records and medals that a run shows from a saved shelf.
import /test/old_shelf
import ../hatchling { Hatchling }
import ../main { last_screen, look_at_shelf, run_main, type_a_hatching }
import ../maps
import ../players { Habits, goose }
import ../shelf_file

with main

test "a real shelf file is shown" {
  run_as_written()
  old_shelf.put()
  Stdin.after(10ms, "s")
  Stdin.after(20ms, "q")
  expect run_main() == 0
  expect last_screen().contains("Pip 0:15.60*    Dot 0:16.80   Hazel 0:18.00")
  expect last_screen().contains("Hen egg 2,") and last_screen().count("()") == 3
}

test "in play, the egg is named, with whichever bests there are for its kind and for itself" {
  run_as_written()
  (arguments, title, bests) = each(
    ("--seed 3", "Hen egg 3 ", "Best hen 0:15.60    Best on this egg 0:16.80"),
    ("--seed 4", "Hen egg 4 ", "Best hen 0:15.60"),
    ("--seed 3 --kind duck", "Duck egg 3 ", ""),
    ("--kind goose", "Goose egg ", ""),
  )

  old_shelf.put()
  Env.arguments = "{arguments} --shelf shelf".words().map(word => copy word)
  Stdin.after(1s, "q")
  expect run_main() == 0 and Fs.files["shelf"] == old_shelf.contents
  expect last_screen().contains(title) and last_screen().lines()[21].trim() == bests
}

test "the chicks of a file from before there were kinds have medals" {
  run_as_written()
  old_shelf.put()
  hazel = look_at_shelf()
  expect hazel.contains("Hazel hatched in 0:18.00, 0:02.40 off the record")
  expect hazel.contains("Hen egg 2, silver (gold is under 18 s)")

  pip = look_at_shelf("b")
  expect pip.contains("Pip hatched in 0:15.60") and pip.contains("Pip 0:15.60*")
  expect pip.contains("Hen egg 1, gold") and not pip.contains("under")
}

test "a duck takes the ducks' record and leaves the hens', and a tie doesn't take it away" {
  run_as_written()
  old_shelf.put()
  first = Hatchling { ..players.hatchling(25s, :duck), seed: 3 }
  shelf_file.save("shelf", [first])
  four = look_at_shelf()
  expect four.contains("Bean hatched in 0:25.00, the best time!") and four.contains("chick 4 of 4")
  expect four.contains("Duck egg 3, bronze (silver is under 25 s)")
  expect four.contains("Pip 0:15.60*") and four.contains("Bean 0:25.00*")

  shelf_file.save("shelf", [Hatchling { ..first, hatched_at: first.hatched_at + 1m }])
  Env.arguments = ["--kind", "goose", "--shelf", "shelf"]
  five = look_at_shelf()
  expect five.contains("chick 5 of 5") and five.contains("Olive 0:25.00") and five.count("*") == 2
  expect look_at_shelf("b").contains("chick 4 of 5")
  expect look_at_shelf("n").contains("Goose egg ")

  retry = look_at_shelf("r")
  expect retry.contains("Duck egg 3 ") and retry.contains("hold 72,")
  expect retry.contains("Best on this egg 0:25.00")
}

test "a goose that opens no pore hatches, and a later run shows its pores where they were" {
  set_time_limit(120s)
  run_as_written()
  Env.arguments += ["--kind", "goose"]
  _ = type_a_hatching(habits: Habits { opens_holes: false }, egg: goose(1))
  Stdin.after(2m, "q")
  expect run_main() == 0

  in_play = maps.cells(look_at_shelf("s"), 2).filter((_, drawn) => drawn.starts_with("@"))
  unrolled = maps.cells(look_at_shelf(), 14).filter((_, drawn) => drawn.starts_with("@"))
  expect in_play.size == 4 and unrolled.keys() == in_play.keys()
}

test "the longest egg number fits, in play and on the shelf, with everything else" {
  run_as_written()
  number = "-9223372036854775808"
  shelf_file.save("shelf", [players.hatchling(100m, :goose)])
  shelf_file.save("shelf", [Hatchling { ..players.hatchling(101m, :goose), seed: Int.min_value() }])
  Env.arguments = ["--kind", "goose", "--seed", number, "--shelf", "shelf"]

  in_play = look_at_shelf("s")
  expect in_play.contains(" Goose egg {number} ") and in_play.contains(" Time 0:00.00")
  expect in_play.contains(" Best goose 100:00.00    Best on this egg 101:00.00")

  on_shelf = look_at_shelf()
  expect on_shelf.contains("Goose egg {number}, no medal (bronze is under 60 s)  xx snapped")
  expect on_shelf.lines()[23].trim()
    == "←→ browse  b best  r retry  n new egg  1 hen  2 duck  3 goose  s back  q quit"
}
