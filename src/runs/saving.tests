// When a chick is saved, and what the file then holds.
import io
import tasks
import /test/old_shelf
import ../egg { Egg, Kind }
import ../main { last_screen, look_at_shelf, run_beside, run_main, type_a_hatching }
import ../players { Habits, hen }
import ../shelf_file
import ../shelves { saved_chicks, saved_times }

with main

// Hatches one chick in the first minute, and a slower one from the same egg in the second.
fn type_two_hatchings() -> (Duration, Duration) {
  first = type_a_hatching()
  Stdin.after(1m, "r")
  (first, type_a_hatching(1m, Habits { breaks_bridges: false }))
}

test "a chick is saved after the earlier ones, with the time that it took" {
  run_as_written()
  shelf_file.save("shelf", [players.hatchling(90s)])
  time = type_a_hatching()
  Stdin.after(1m, "q")
  expect run_main() == 0 and saved_times() == [90s, time]
  expect last_screen().contains("Dot hatched in")
}

test "a chick is saved with its kind, behind the hens of a file from before there were kinds" {
  set_time_limit(120s)
  run_as_written()
  kind = each(Kind.all)
  old_shelf.put()
  earlier = saved_chicks()
  expect earlier.map(chick => chick.egg()) == [hen(1), hen(3), hen(2)]

  Env.arguments = ["--kind", kind.name, "--seed", "3", "--shelf", "shelf"]
  time = type_a_hatching(egg: Egg { kind, seed: 3 })
  Stdin.after(2m, "q")
  expect run_main() == 0
  saved = saved_chicks()
  expect saved.size == 4 and saved[..3] == earlier
  expect saved[3].egg() == Egg { kind, seed: 3 } and saved[3].time == time
}

test "each chick of a run is saved as it hatches" {
  set_time_limit(120s)
  run_as_written()
  (first, second) = type_two_hatchings()
  Stdin.after(3m, "q")
  exit_code = run_beside(() => {
    _ = tasks.sleep(first)
    expect saved_times() == [first]
    _ = tasks.sleep(1m - first + second)
    expect saved_times() == [first, second]
  })

  expect exit_code == 0 and saved_times() == [first, second]
}

test "two chicks that hatch in just the same way are both kept" {
  set_time_limit(120s)
  run_as_written()
  time = type_a_hatching()
  Stdin.after(1m, "r")
  _ = type_a_hatching(1m)
  Stdin.after(2m, "q")
  expect run_main() == 0 and saved_times() == [time, time]
  expect last_screen().contains("chick 2 of 2")
}

test "a save that fails is shown, and tried again at the end" {
  run_as_written()
  shelf_file.make_if_missing("shelf")
  time = type_a_hatching()
  Stdin.after(1m, "q")
  exit_code = run_beside(() => {
    Fs.failing_changes = [0]
    _ = tasks.sleep(50s)
    expect last_screen().contains("Not saved yet") and last_screen().contains("Hen egg 1, silver")
  })

  expect exit_code == 0 and saved_times() == [time]
}

test "a save that fails is tried again at the next hatching" {
  set_time_limit(120s)
  run_as_written()
  (first, second) = type_two_hatchings()
  shelf_file.make_if_missing("shelf")
  Fs.free_bytes = 0
  Stdin.after(3m, "q")
  exit_code = run_beside(() => {
    _ = tasks.sleep(59s)
    expect saved_times().is_empty()
    Fs.free_bytes = 1_000_000
    _ = tasks.sleep(second + 1s)
    expect saved_times() == [first, second]
  })

  expect exit_code == 0 and not last_screen().contains("Not saved yet")
}

type Departure = quit | ctrl_c | signal | lost_terminal

test "all the chicks whose saves failed are saved at the end, however it comes" {
  set_time_limit(120s)
  run_as_written()
  (first, second) = type_two_hatchings()
  departure = each(Departure.all)
  if departure is :ctrl_c { Stdin.after(150s, "\x03") }
  if departure is :signal { Signals.after(150s, each(:hup, :term)) }

  shelf_file.make_if_missing("shelf")
  Fs.free_bytes = 0
  Stdin.after(3m, "q")
  _ = run_beside(() => {
    _ = tasks.sleep(2m)
    expect saved_times().is_empty()
    Fs.free_bytes = 1_000_000
    if departure is :lost_terminal { (Terminal.attached, Stdout.lost) = (false, true) }
  })

  expect saved_times() == [first, second]
}

test "a chick that another copy saves during the game is kept" {
  run_as_written()
  time = type_a_hatching()
  Stdin.after(3m, "q")
  exit_code = run_beside(() => shelf_file.save("shelf", [players.hatchling(90s)]))
  expect exit_code == 0 and saved_times() == [90s, time]
}

test "a save brings back the chicks of a file that was removed, or replaced by an empty shelf" {
  set_time_limit(120s)
  run_as_written()
  old_shelf.put()
  hens = saved_chicks()
  is_replaced = each(false, true)
  time = type_a_hatching()
  Stdin.after(1m, "q")
  exit_code = run_beside(() => {
    io.remove("shelf")
    if is_replaced { _ = shelf_file.open("shelf") }
  })

  expect exit_code == 0 and saved_times() == [15600ms, 16800ms, 18s, time]
  expect saved_chicks()[..3] == hens
  expect look_at_shelf().contains("Pip 0:15.60*    Dot 0:16.80   Hazel 0:18.00")
}

test "a file that was removed stays gone if no chick hatches" {
  run_as_written()
  old_shelf.put()
  Stdin.after(2s, " q")
  expect run_beside(() => io.remove("shelf")) == 0 and io.list_names(".").is_empty()
}

test "a file that's removed after the last chick was saved stays gone" {
  run_as_written()
  old_shelf.put()
  time = type_a_hatching()
  Stdin.after(1m, "q")
  exit_code = run_beside(() => {
    _ = tasks.sleep(50s)
    expect saved_times() == [15600ms, 16800ms, 18s, time]
    io.remove("shelf")
  })

  expect exit_code == 0 and Log.lines.is_empty() and io.list_names(".").is_empty()
}

test "the chicks that were missing follow those that another copy has saved in a new file" {
  set_time_limit(120s)
  run_as_written()
  old_shelf.put()
  Env.arguments += ["--kind", "duck"]
  egg = players.duck(1)
  first = type_a_hatching(egg: egg)
  Stdin.after(1m, "r")
  second = type_a_hatching(1m, egg: egg)
  Stdin.after(3m, "q")
  exit_code = run_beside(() => {
    io.remove("shelf")
    shelf_file.save("shelf", [players.hatchling(90s, :goose)])
    _ = tasks.sleep(first + 1s)
    expect saved_times() == [90s, 15600ms, 16800ms, 18s, first]
  })

  expect exit_code == 0 and saved_times() == [90s, 15600ms, 16800ms, 18s, first, second]
}
