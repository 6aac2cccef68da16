// The ways that a run ends, and the warning that q would lose a chick.
import io
import system
import tasks
import /test/old_shelf
import ../main { last_screen, look_at_shelf, run_app, run_beside, run_main, type_a_hatching }
import ../players { hen }
import ../shelves { saved_chicks, saved_times }
import ./obstacles { Obstacle, put_obstacle }

with main

const quit_warning = "Press q again to quit without saving."

// Hatches a chick, and presses q at one minute and again at two. Does `mishap` during the egg, and
// `meanwhile` between the presses. Returns the exit code.
fn quit_twice<E>(mishap: concurrent fn() fails E, meanwhile: concurrent fn() fails E) -> u8 {
  _ = type_a_hatching()
  for time in [1m, 2m] { Stdin.after(time, "q") }
  run_beside(() => {
    mishap()
    _ = tasks.sleep(50s)
    expect last_screen().contains("Not saved yet") and not last_screen().contains(quit_warning)
    _ = tasks.sleep(20s)
    expect last_screen().contains("Not saved yet") and last_screen().contains(quit_warning)
    meanwhile()
  })
}

fn cut_shelf_short() { io.save("shelf", old_shelf.contents[..100]) }

// Keeps the shelf's turn for this long, as another copy does if it's slow to save.
fn save_slowly(time: Duration) {
  io.update("shelf", contents => {
    _ = tasks.sleep(time)
    copy contents else panic("there's a shelf")
  })
}

test "q quits, and the terminal is put back" {
  // If the q were lost, the program would rightly keep running.
  run_as_written()
  Stdin.after(1s, " ")
  Stdin.after(2s, "q")
  expect run_main() == 0 and Terminal.mode is :normal
  expect Stdout.out.contains("OUT OF THE EGG")
}

test "Ctrl-C isn't a success" {
  run_as_written()
  Stdin.after(1s, "\x03")
  expect run_main() == 130
}

test "the terminal is put back after SIGTERM" {
  run_as_written()  // If the signal were lost, the program would rightly keep running.
  Signals.after(1s, :term)
  _ = run_main()
  expect Terminal.mode is :normal and Signals.exit_signal == :term
}

test "q warns of an unsaved chick, and a second q quits and leaves a damaged file alone" {
  run_as_written()
  old_shelf.put()
  exit_code =
    quit_twice(cut_shelf_short, () => { expect last_screen().contains("its file is damaged") })

  expect exit_code == 1 and Fs.files["shelf"] == old_shelf.contents[..100]
  expect Log.lines.any(line => line.contains("shelf: its file is damaged"))
}

test "the second q saves every chick, if the damaged file has been moved aside" {
  run_as_written()
  old_shelf.put()
  exit_code = quit_twice(cut_shelf_short, () => io.rename("shelf", "aside"))
  expect exit_code == 0 and look_at_shelf().contains("chick 4 of 4")
}

test "a save doesn't make a folder that was removed, and the second q saves once it's back" {
  run_as_written()
  io.make_folders("kept")
  old_shelf.put("kept/shelf")
  hens = saved_chicks("kept/shelf")
  Env.arguments = ["--seed", "1", "--shelf", "kept/shelf"]
  exit_code = quit_twice(
    () => io.remove_tree("kept"),
    () => {
      expect last_screen().contains("Not saved yet: no such file or folder")
      expect not io.exists("kept")
      io.make_folders("kept")
    },
  )

  saved = saved_chicks("kept/shelf")
  expect exit_code == 0 and saved.size == 4 and saved[..3] == hens and saved[3].time == 21300ms
}

test "the warning outlasts a resize, but another key takes it down, and the next q asks afresh" {
  set_time_limit(120s)
  run_as_written()
  old_shelf.put()
  _ = type_a_hatching()
  for (at, key) in [(60s, "q"), (70s, "\x1b[D"), (80s, "q"), (90s, "q")] { Stdin.after(at, key) }
  for (at, columns, rows) in [(62s, 40, 10), (64s, 100, 30)] {
    Terminal.after(at, columns, rows)
    Signals.after(at, :winch)
  }

  exit_code = run_beside(() => {
    cut_shelf_short()
    _ = tasks.sleep(54s)
    for (selected, has_warning) in [(4, true), (3, false), (3, true)] {
      _ = tasks.sleep(10s)
      screen = last_screen(100, 30)
      expect screen.contains("chick {selected} of 4") and screen.contains("Not saved yet")
      expect screen.contains(quit_warning) == has_warning
    }
  })

  expect exit_code == 1
}

test "Ctrl-C, a signal and q in too small a terminal end the game without asking" {
  set_time_limit(120s)
  run_as_written()
  match each(0..3) {
    0 => Stdin.after(1m, "\x03")
    1 => Signals.after(1m, :term)
    else => {
      Terminal.after(50s, 40, 10)
      Signals.after(50s, :winch)
      Stdin.after(1m, "q")
    }
  }

  _ = type_a_hatching()
  expect run_beside(() => Fs.free_bytes = 0) == 1
  expect Stdout.out.contains("Not saved yet") and not Stdout.out.contains("again")
}

test "q pauses an egg to warn of an unsaved chick, and one q saves it once the trouble has passed" {
  set_time_limit(120s)
  run_as_written()
  Env.vars["HOME"] = "/home/ann"
  is_busy = each(false, true)
  time = type_a_hatching()
  for (at, key) in [(60s, "r"), (61s, "k"), (62s, "q"), (70s, "s"), (71s, "q"), (80s, "s")] {
    Stdin.after(at, key)
  }

  Stdin.after(90s, "q")
  exit_code = run_beside(() => {
    if not is_busy { Fs.free_bytes = 0 }
    _ = tasks.all(
      () => if is_busy { save_slowly(85s) },
      () => {
        _ = tasks.sleep(68s)
        expect last_screen().contains("chick 1 of 1") and last_screen().contains(quit_warning)

        // The clock has only the second before the q, however long the save took to fail.
        _ = tasks.sleep(1020ms)
        expect last_screen().contains("Time 0:01.00") and last_screen().lines()[5].contains("><")
        _ = tasks.sleep(5s)
        expect last_screen().contains(quit_warning)
        _ = tasks.sleep(6s)
        expect last_screen().contains("OUT OF THE EGG")
      },
    )

    Fs.free_bytes = 1_000_000
  })

  expect exit_code == 0 and saved_times() == [time] and not io.exists("/home")
}

test "a q that's pressed before the warning appears doesn't answer it" {
  set_time_limit(120s)
  run_as_written()
  time = type_a_hatching()
  gap = each(0s, 1ms, 490ms)
  Stdin.after(1m, "q")
  for count in 1..=4 { Stdin.after(1m + gap * count, "q") }
  Stdin.after(3m, "q")
  exit_code = run_beside(() => {
    save_slowly(2m)
    expect last_screen().contains("it's busy") and last_screen().contains(quit_warning)
  })

  expect exit_code == 0 and saved_times() == [time]
}

test "whatever keys are pressed, an unsaved chick is lost only by a q just after the warning" {
  set_time_limit(120s)
  run_as_written()
  cut_shelf_short()
  var hatched = players.app_in(hen(1))
  players.hatch_in(edit hatched)
  hatched.start_egg(hen(2))

  // Space does nothing on the shelf, and r does nothing in the egg.
  choices = ["q", "s", "r", " "]
  second = each(choices)
  for picks in 0..4 * 4 {
    keys = ["q", second, choices[picks / 4], choices[picks % 4]]
    (Stdout.out, Stdin.scheduled) = ([], [])
    for at, key in keys[..] + ["\x03"] { Stdin.after(50ms * (at + 1), key) }

    var app = copy hatched
    has_quit = run_app(edit app) is :quit
    expect has_quit == keys.join("").contains("qq")
    expect last_screen().contains(quit_warning) == (has_quit or keys[3] == "q")
  }
}

test "whatever stops a save, the screen has its whole reason, and the last message the path too" {
  set_time_limit(120s)
  run_as_written()
  (obstacle, reason) = each(
    (Obstacle.damaged_file, "its file is damaged, or holds something else"),
    (:unreadable_file, "access is denied"),
    (:folder, "it's a folder"),
    (:pipe, "it's a pipe, a socket or a device that can't be used here"),
    (:link_into_nothing, "access is denied"),
    (:locked_folder, "access is denied"),
    (:full_disk, "the disk is full"),
  )

  data_home = "/Ann's \"données\"{"/long".repeat(210)}"
  folder = system.any_path("{data_home}/out-of-the-egg")
  Env.vars["XDG_DATA_HOME"] = data_home
  Env.arguments = ["--seed", "1"]
  io.make_folders(folder)
  old_shelf.put("{folder}/shelf")
  exit_code = quit_twice(
    () => {
      io.remove("{folder}/shelf")
      put_obstacle(obstacle, folder)
    },
    () => { expect last_screen().contains(reason) },
  )

  expect exit_code == 1
  message = "can't save the newest shells: {data_home}/out-of-the-egg/shelf: {reason}"
  expect Log.lines.any(line => line.contains(message))
}
