// The options, where the shelf is kept, and how a new one is made.
import file_details
import io
import ../main { last_screen, look_at_shelf, run_main, type_a_hatching }
import ../players
import ../shelf_file
import ../shelves { saved_times }

with main

test "it says so if there's no terminal" {
  Terminal.attached = false
  expect run_main() == 1 and Log.lines.any(line => line.contains("can't use the terminal"))
}

test "a seed that isn't a number, or is too large, is refused, and no shelf is made" {
  run_as_written()
  Env.arguments = ["--seed", each("x", "9223372036854775808"), "--shelf", "shelf"]
  expect run_main() == 2 and io.list_names(".").is_empty()
  expect Log.lines.any(line => line.contains("--seed"))
}

test "the first egg is a hen's unless --kind names another" {
  run_as_written()
  if each(false, true) { Env.arguments += ["--kind", "hen"] }
  Stdin.after(1s, "q")
  expect run_main() == 0 and last_screen().contains("hold 99,")
}

test "any other word for a kind is refused, with the kinds' names, and no shelf is made" {
  run_as_written()
  Env.arguments += ["--kind", each("swan", "", "Hen", "du", "1")]
  expect run_main() == 2 and io.list_names(".").is_empty()
  expect ["hen", "duck", "goose"].all(name => Log.lines.join("\n").contains(name))
}

test "each run has a different egg unless one is chosen" {
  run_as_written()
  Env.arguments = ["--shelf", "shelf"]
  var screens = Set<Text>()
  for _ in 0..2 {
    Stdout.out = []
    Stdin.after(10ms, "q")
    expect run_main() == 0
    screens.add(last_screen())
  }

  expect screens.size == 2
}

test "the shelf is kept under the home folder unless a file is named" {
  run_as_written()
  Env.arguments = ["--seed", "1"]
  expect run_main() == 1 and Log.lines.any(line => line.contains("pass --shelf FILE"))

  Env.vars["HOME"] = "/home/ann"
  time = type_a_hatching()
  Signals.after(1m, :term)
  _ = run_main()
  expect saved_times("/home/ann/.local/share/out-of-the-egg/shelf") == [time]
}

test "every earlier chick is loaded, from under XDG_DATA_HOME if that's set" {
  run_as_written()
  Env.arguments = []
  Env.vars = Map.of_pairs([("HOME", "/home/ann"), ("XDG_DATA_HOME", "/data")])
  io.make_folders("/data/out-of-the-egg")
  for time in [7s, 8s, 9s] {
    shelf_file.save("/data/out-of-the-egg/shelf", [players.hatchling(time)])
  }

  Stdin.after(1s, "s")
  Stdin.after(2s, "q")
  expect run_main() == 0 and last_screen().contains("chick 3 of 3")
}

test "a new shelf has no chicks, and then keeps the first, even through a link to a new name" {
  run_as_written()
  io.make_folders("open")
  is_link = each(false, true)
  if is_link { file_details.make_symlink("open/new", "shelf") }
  for _ in 0..2 { expect look_at_shelf().contains("No chick has hatched yet.") }

  time = type_a_hatching()
  Stdin.after(1m, "q")
  expect run_main() == 0 and look_at_shelf().contains("chick 1 of 1")
  expect saved_times(if is_link { "open/new" } else { "shelf" }) == [time]
}

test "a chick that another copy saves just after this one has found no file is kept" {
  run_as_written()
  shelf_file.save("shelf", [players.hatchling(90s)])
  Disk.open.answer_next(:failed(:missing))
  expect look_at_shelf().contains("chick 1 of 1") and saved_times() == [90s]
}
