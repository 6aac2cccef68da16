// These tests run the real main on a fake terminal.
import file_details
import tasks
import /test/old_shelf
import ./grid
import ./players { Habits, goose, hen }
import ./runs/obstacles { Obstacle, put_obstacle }
import ./shelves { saved_chicks, saved_times, shelf_of }

with main

test "q quits, and the terminal is put back" {
  // If the q were lost, the program would rightly keep running.
  run_as_written()
  Stdin.after(1s, " ")
  Stdin.after(2s, "q")
  expect main() == 0 and Terminal.mode is :normal
  expect Stdout.out.contains("OUT OF THE EGG")
}

test "Ctrl-C isn't a success" {
  run_as_written()
  Stdin.after(1s, "\x03")
  expect main() == 130
}

test "the terminal is put back after SIGTERM" {
  run_as_written()  // If the signal were lost, the program would rightly keep running.
  Signals.after(1s, :term)
  _ = main()
  expect Terminal.mode is :normal and Signals.exit_signal == :term
}

test "a chick is saved after the earlier ones, with the time that it took" {
  run_as_written()
  shelf.save("shelf", [players.hatchling(90s)])
  time = type_a_hatching()
  Stdin.after(1m, "q")
  expect main() == 0 and saved_times() == [90s, time]
  expect last_screen().contains("Dot hatched in")
}

test "a chick is saved with its kind, behind the hens of a file from before there were kinds" {
  set_time_limit(120s)
  run_as_written()
  kind = each(Kind.all)
  old_shelf.put()
  earlier = saved_chicks()
  expect earlier.map(chick => chick.egg()) == [hen(1), hen(3), hen(2)]

  Env.arguments = ["--kind", kind.name, "--seed", "3", "--shelf", "shelf"]
  time = type_a_hatching(egg: Egg { kind, seed: 3 })
  Stdin.after(2m, "q")
  expect main() == 0
  saved = saved_chicks()
  expect saved.size == 4 and saved[..3] == earlier
  expect saved[3].egg() == Egg { kind, seed: 3 } and saved[3].time == time
}

test "a save that fails is shown, and tried again at the end" {
  run_as_written()
  shelf.make_if_missing("shelf")
  time = type_a_hatching()
  Stdin.after(1m, "q")
  exit_code = run_beside(() => {
    Fs.failing_changes = [0]
    _ = tasks.sleep(50s)
    expect last_screen().contains("Not saved yet") and last_screen().contains("Hen egg 1, silver")
  })

  expect exit_code == 0 and saved_times() == [time]
}

// Hatches one chick in the first minute, and a slower one from the same egg in the second.
fn type_two_hatchings() -> (Duration, Duration) {
  first = type_a_hatching()
  Stdin.after(1m, "r")
  (first, type_a_hatching(1m, Habits { breaks_bridges: false }))
}

test "each chick of a run is saved as it hatches" {
  set_time_limit(120s)
  run_as_written()
  (first, second) = type_two_hatchings()
  Stdin.after(3m, "q")
  exit_code = run_beside(() => {
    _ = tasks.sleep(first)
    expect saved_times() == [first]
    _ = tasks.sleep(1m - first + second)
    expect saved_times() == [first, second]
  })

  expect exit_code == 0 and saved_times() == [first, second]
}

test "two chicks that hatch in just the same way are both kept" {
  set_time_limit(120s)
  run_as_written()
  time = type_a_hatching()
  Stdin.after(1m, "r")
  _ = type_a_hatching(1m)
  Stdin.after(2m, "q")
  expect main() == 0 and saved_times() == [time, time]
  expect last_screen().contains("chick 2 of 2")
}

test "a save that fails is tried again at the next hatching" {
  set_time_limit(120s)
  run_as_written()
  (first, second) = type_two_hatchings()
  shelf.make_if_missing("shelf")
  Fs.free_bytes = 0
  Stdin.after(3m, "q")
  exit_code = run_beside(() => {
    _ = tasks.sleep(59s)
    expect saved_times().is_empty()
    Fs.free_bytes = 1_000_000
    _ = tasks.sleep(second + 1s)
    expect saved_times() == [first, second]
  })

  expect exit_code == 0 and not last_screen().contains("Not saved yet")
}

type Departure = quit | ctrl_c | signal | lost_terminal

test "all the chicks whose saves failed are saved at the end, however it comes" {
  set_time_limit(120s)
  run_as_written()
  (first, second) = type_two_hatchings()
  departure = each(Departure.all)
  if departure is :ctrl_c { Stdin.after(150s, "\x03") }
  if departure is :signal { Signals.after(150s, each(:hup, :term)) }

  shelf.make_if_missing("shelf")
  Fs.free_bytes = 0
  Stdin.after(3m, "q")
  _ = run_beside(() => {
    _ = tasks.sleep(2m)
    expect saved_times().is_empty()
    Fs.free_bytes = 1_000_000
    if departure is :lost_terminal { (Terminal.attached, Stdout.lost) = (false, true) }
  })

  expect saved_times() == [first, second]
}

test "a chick that another copy saves during the game is kept" {
  run_as_written()
  time = type_a_hatching()
  Stdin.after(3m, "q")
  exit_code = run_beside(() => shelf.save("shelf", [players.hatchling(90s)]))
  expect exit_code == 0 and saved_times() == [90s, time]
}

// Has the game use the old shelf, in a folder of its own, with these permissions.
fn use_kept_shelf(file_mode: Int, folder_mode: Int) {
  io.make_folders("kept")
  old_shelf.put("kept/shelf")
  file_details.chmod("kept/shelf", file_mode)
  file_details.chmod("kept", folder_mode)
  Env.arguments = ["--seed", "1", "--shelf", "kept/shelf"]
}

test "a read-only shelf starts the game, and isn't written, even in a read-only folder" {
  run_as_written()
  use_kept_shelf(0o444, each(0o755, 0o555))
  changes = Fs.changes_tried
  expect look_at_shelf().contains("chick 3 of 3")
  expect Fs.files["kept/shelf"] == old_shelf.contents and Fs.changes_tried == changes
}

test "a save brings back the chicks of a file that was removed, or replaced by an empty shelf" {
  set_time_limit(120s)
  run_as_written()
  old_shelf.put()
  hens = saved_chicks()
  is_replaced = each(false, true)
  time = type_a_hatching()
  Stdin.after(1m, "q")
  exit_code = run_beside(() => {
    io.remove("shelf")
    if is_replaced { _ = shelf.open("shelf") }
  })

  expect exit_code == 0 and saved_times() == [15600ms, 16800ms, 18s, time]
  expect saved_chicks()[..3] == hens
  expect look_at_shelf().contains("Pip 0:15.60*    Dot 0:16.80   Hazel 0:18.00")
}

test "a file that was removed stays gone if no chick hatches" {
  run_as_written()
  old_shelf.put()
  Stdin.after(2s, " q")
  expect run_beside(() => io.remove("shelf")) == 0 and io.list_names(".").is_empty()
}

test "the chicks that were missing follow those that another copy has saved in a new file" {
  set_time_limit(120s)
  run_as_written()
  old_shelf.put()
  Env.arguments += ["--kind", "duck"]
  egg = players.duck(1)
  first = type_a_hatching(egg: egg)
  Stdin.after(1m, "r")
  second = type_a_hatching(1m, egg: egg)
  Stdin.after(3m, "q")
  exit_code = run_beside(() => {
    io.remove("shelf")
    shelf.save("shelf", [players.hatchling(90s, :goose)])
    _ = tasks.sleep(first + 1s)
    expect saved_times() == [90s, 15600ms, 16800ms, 18s, first]
  })

  expect exit_code == 0 and saved_times() == [90s, 15600ms, 16800ms, 18s, first, second]
}

// These differ from the first in just one thing, so a shortcut in telling chicks apart loses one.
fn similar_chicks() -> List<shelf.Hatchling> {
  plain = players.hatchling(9s)
  var dented = copy plain
  _ = dented.shell.cut(grid.Spot { column: 35, row: 8 }, 1)
  [
    plain,
    dented,
    players.hatchling(8s),
    players.hatchling(9s, :duck),
    shelf.Hatchling { ..plain, seed: 1 },
    shelf.Hatchling { ..plain, hatched_at: plain.hatched_at + 1ms },
  ]
}

test "whatever shelf the file has become, a save adds just the chicks that it lacks, in order" {
  set_time_limit(120s)
  run_as_written()
  chicks = similar_chicks()
  earlier: List<Int> = each([], [4, 0, 2], [5, 3, 1, 0])
  var hatched = App.new(hen(1), shelf_of(earlier.map(at => chicks[at])))
  players.hatch_in(edit hatched)

  // The file has up to three chicks, in every order. They may include the new one, since a save
  // that seemed to fail may have worked.
  choices = chicks + hatched.shelf.hatchlings.last_items(1)
  for picks in 0..8 * 8 * 8 {
    in_file = shelf_of([picks / 64, picks / 8 % 8, picks % 8].filter_map(at => choices.get(at)))
    io.save("shelf", bytes.encode(in_file))
    var app = copy hatched, expected = copy in_file.hatchlings
    save_new_shells("shelf", edit app)
    for hatchling in hatched.shelf.hatchlings { expected.push_unique(hatchling) }
    expect saved_chicks() == expected
  }
}

const quit_warning = "Press q again to quit without saving."

// Hatches a chick, and presses q at one minute and again at two. Does `mishap` during the egg, and
// `meanwhile` between the presses. Returns the exit code.
fn quit_twice<E>(mishap: concurrent fn() fails E, meanwhile: concurrent fn() fails E) -> u8 {
  _ = type_a_hatching()
  for time in [1m, 2m] { Stdin.after(time, "q") }
  run_beside(() => {
    mishap()
    _ = tasks.sleep(50s)
    expect last_screen().contains("Not saved yet") and not last_screen().contains(quit_warning)
    _ = tasks.sleep(20s)
    expect last_screen().contains("Not saved yet") and last_screen().contains(quit_warning)
    meanwhile()
  })
}

fn cut_shelf_short() { io.save("shelf", old_shelf.contents[..100]) }

test "q warns of an unsaved chick, and a second q quits and leaves a damaged file alone" {
  run_as_written()
  old_shelf.put()
  exit_code =
    quit_twice(cut_shelf_short, () => { expect last_screen().contains("its file is damaged") })

  expect exit_code == 1 and Fs.files["shelf"] == old_shelf.contents[..100]
  expect Log.lines.any(line => line.contains("shelf: its file is damaged"))
}

test "the second q saves every chick, if the damaged file has been moved aside" {
  run_as_written()
  old_shelf.put()
  exit_code = quit_twice(cut_shelf_short, () => io.rename("shelf", "aside"))
  expect exit_code == 0 and look_at_shelf().contains("chick 4 of 4")
}

test "Ctrl-C, a signal and q in too small a terminal end the game without asking" {
  set_time_limit(120s)
  run_as_written()
  match each(0..3) {
    0 => Stdin.after(1m, "\x03")
    1 => Signals.after(1m, :term)
    else => {
      Terminal.after(50s, 40, 10)
      Signals.after(50s, :winch)
      Stdin.after(1m, "q")
    }
  }

  _ = type_a_hatching()
  expect run_beside(() => Fs.free_bytes = 0) == 1
  expect Stdout.out.contains("Not saved yet") and not Stdout.out.contains("again")
}

// Keeps the shelf's turn for this long, as another copy does if it's slow to save.
fn save_slowly(time: Duration) {
  io.update("shelf", contents => {
    _ = tasks.sleep(time)
    copy contents else panic("there's a shelf")
  })
}

test "q pauses an egg to warn of an unsaved chick, and one q saves it once the trouble has passed" {
  set_time_limit(120s)
  run_as_written()
  Env.vars["HOME"] = "/home/ann"
  is_busy = each(false, true)
  time = type_a_hatching()
  for (at, key) in [(60s, "r"), (61s, "k"), (62s, "q"), (70s, "s"), (71s, "q"), (80s, "s")] {
    Stdin.after(at, key)
  }

  Stdin.after(90s, "q")
  exit_code = run_beside(() => {
    if not is_busy { Fs.free_bytes = 0 }
    _ = tasks.all(
      () => if is_busy { save_slowly(85s) },
      () => {
        _ = tasks.sleep(68s)
        expect last_screen().contains("chick 1 of 1") and last_screen().contains(quit_warning)

        // The clock has only the second before the q, however long the save took to fail.
        _ = tasks.sleep(1020ms)
        expect last_screen().contains("Time 0:01.00") and last_screen().lines()[5].contains("><")
        _ = tasks.sleep(5s)
        expect last_screen().contains(quit_warning)
        _ = tasks.sleep(6s)
        expect last_screen().contains("OUT OF THE EGG")
      },
    )

    Fs.free_bytes = 1_000_000
  })

  expect exit_code == 0 and saved_times() == [time] and not io.exists("/home")
}

test "a q that's pressed before the warning appears doesn't answer it" {
  set_time_limit(120s)
  run_as_written()
  time = type_a_hatching()
  gap = each(0s, 1ms, 490ms)
  Stdin.after(1m, "q")
  for count in 1..=4 { Stdin.after(1m + gap * count, "q") }
  Stdin.after(3m, "q")
  exit_code = run_beside(() => {
    save_slowly(2m)
    expect last_screen().contains("it's busy") and last_screen().contains(quit_warning)
  })

  expect exit_code == 0 and saved_times() == [time]
}

test "whatever keys are pressed, an unsaved chick is lost only by a q just after the warning" {
  set_time_limit(120s)
  run_as_written()
  cut_shelf_short()
  var hatched = App.new(hen(1), shelf.Shelf.new())
  players.hatch_in(edit hatched)
  hatched.start_egg(hen(2))

  // Space does nothing on the shelf, and r does nothing in the egg.
  choices = ["q", "s", "r", " "]
  second = each(choices)
  for picks in 0..4 * 4 {
    keys = ["q", second, choices[picks / 4], choices[picks % 4]]
    (Stdout.out, Stdin.scheduled) = ([], [])
    for at, key in keys[..] + ["\x03"] { Stdin.after(50ms * (at + 1), key) }

    var app = copy hatched
    has_quit = run_on_screen("shelf", edit app) is :quit
    expect has_quit == keys.join("").contains("qq")
    expect last_screen().contains(quit_warning) == (has_quit or keys[3] == "q")
  }
}

const read_only_warning = "New chicks can't be saved: the shelf is read-only."

test "a read-only shelf is warned of on the shelf, and in each egg until the first move" {
  run_as_written()
  (file_mode, folder_mode) = each((0o444, 0o755), (0o644, 0o555))
  use_kept_shelf(file_mode, folder_mode)
  (keys, has_warning) = each(("s", true), ("", true), ("sk", false), ("sksn", true), ("sks", true))
  expect look_at_shelf(keys).contains(read_only_warning) == has_warning
}

test "the warning of a read-only shelf hides nothing in the egg" {
  run_as_written()
  use_kept_shelf(0o644, 0o755)
  plain = look_at_shelf("s")
  file_details.chmod("kept/shelf", 0o444)
  warned = look_at_shelf("s")
  expect warned.contains(read_only_warning)
  expect warned.replace(read_only_warning, "").lines().map(line => line.trim_end()) == plain.lines()
}

test "the warning of a read-only shelf goes when a save succeeds" {
  set_time_limit(120s)
  run_as_written()
  use_kept_shelf(0o444, 0o755)
  time = type_a_hatching(6s)
  Stdin.after(1m, "r")
  Stdin.after(2m, "q")
  exit_code = run_beside(() => {
    expect last_screen().contains(read_only_warning)
    file_details.chmod("kept/shelf", 0o644)
    _ = tasks.sleep(50s)
    expect last_screen().contains("chick 4 of 4") and not last_screen().contains("saved")
  })

  expect exit_code == 0 and saved_times("kept/shelf")[3] == time
  expect last_screen().contains("Time 0:00.00") and not last_screen().contains("saved")
}

test "whatever its modes, a shelf is called read-only just if a save is denied, and is left alone" {
  run_as_written()
  use_kept_shelf(each(0o644, 0o600, 0o444, 0o466), each(0o755, 0o555))
  Fs.ignores_modes = each(false, true)

  // A link's own folder has no bearing on a save.
  path = each("kept/shelf", "open/link", "locked/link")
  for folder in ["open", "locked"] {
    io.make_folders("./{folder}")
    file_details.make_symlink("../kept/shelf", "./{folder}/link")
  }

  file_details.chmod("locked", 0o555)
  Env.arguments = ["--shelf", path]
  (files, file, folder) = (copy Fs.files, io.stat("kept/shelf"), io.stat("kept"))
  is_warned = look_at_shelf().contains(read_only_warning)
  expect Fs.files == files and io.stat("kept/shelf") == file
  if is_warned { expect io.stat("kept") == folder }

  var is_denied = false
  shelf.save(system.any_path(path), [
    players.hatchling(9s),
  ]) catch io.Error { reason: :denied, .. } {
    is_denied = true
  }

  expect is_warned == is_denied
}

test "the reason for a failed save isn't pushed off the screen by a long path" {
  run_as_written()
  path = "/long".repeat(40)
  io.make_folders(system.any_path("/long".repeat(39)))
  old_shelf.put(system.any_path(path))
  file_details.chmod(system.any_path(path), 0o444)
  Env.arguments = ["--seed", "1", "--shelf", path]
  time = type_a_hatching()
  for at in [1m, 2m] { Stdin.after(at, "q") }
  exit_code = run_beside(() => {
    for wait in [time, 1m] {
      _ = tasks.sleep(wait)
      expect last_screen().contains("Not saved yet") and last_screen().contains("access is denied")
      expect not last_screen().contains(read_only_warning)
    }
  })

  expect exit_code == 1 and Log.lines.any(line => line.contains("{path}: access is denied"))
}

test "whatever stops a save, the screen has its whole reason, and the last message the path too" {
  set_time_limit(120s)
  run_as_written()
  (obstacle, reason) = each(
    (Obstacle.damaged_file, "its file is damaged, or holds something else"),
    (:unreadable_file, "access is denied"),
    (:folder, "it's a folder"),
    (:pipe, "it's a pipe, a socket or a device that can't be used here"),
    (:link_into_nothing, "access is denied"),
    (:locked_folder, "access is denied"),
    (:full_disk, "the disk is full"),
  )

  data_home = "/Ann's \"données\"{"/long".repeat(210)}"
  folder = system.any_path("{data_home}/out-of-the-egg")
  Env.vars["XDG_DATA_HOME"] = data_home
  Env.arguments = ["--seed", "1"]
  io.make_folders(folder)
  old_shelf.put("{folder}/shelf")
  exit_code = quit_twice(
    () => {
      io.remove("{folder}/shelf")
      put_obstacle(obstacle, folder)
    },
    () => { expect last_screen().contains(reason) },
  )

  expect exit_code == 1
  message = "can't save the newest shells: {data_home}/out-of-the-egg/shelf: {reason}"
  expect Log.lines.any(line => line.contains(message))
}
