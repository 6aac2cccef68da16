// The clock in whole runs, where keys, resizing and signals come at their own times.
import ../main { last_screen, run_main }
import ../shelf_file

with main

// Making a shelf takes a few milliseconds, which would delay the key, so that's done beforehand.
fn start_clock_at_5ms() {
  shelf_file.make_if_missing("shelf")
  Stdin.after(5ms, "k")
}

test "opening the shelf every 20 ms doesn't stop the clock between times" {
  run_as_written()
  start_clock_at_5ms()
  for count in 1..=200 { Stdin.after(5ms + 20ms * count, "s") }

  // The last of those keys closes the shelf, at just after 4 seconds.
  Stdin.after(5025ms, "q")
  expect run_main() == 0
  expect last_screen().contains("Time 0:03.00")
}

test "a key every 30 ms doesn't slow or hurry the clock" {
  set_time_limit(120s)
  run_as_written()
  shelf_file.make_if_missing("shelf")
  key = each("\x1b[A", "\x1b[B", "\x1b[D", "\x1b[C", " ", "\r")
  for count in 0..=100 { Stdin.after(105ms + 30ms * count, key) }
  Stdin.after(3106ms, "q")
  expect run_main() == 0 and last_screen().contains("Time 0:03.00")
}

test "the clock starts again, with no key, once the terminal is large enough" {
  run_as_written()
  start_clock_at_5ms()
  for (time, columns) in [(1030ms, 79), (5s, 80)] {
    Terminal.after(time, columns, 24)
    Signals.after(time, :winch)
  }

  Stdin.after(6030ms, "q")
  expect run_main() == 0
  expect last_screen().contains("Time 0:02.05")
}

test "the clock stops while Ctrl-Z has suspended the program" {
  run_as_written()
  start_clock_at_5ms()
  Stdin.after(1030ms, "\x1a")
  Signals.after(1830ms, :cont)
  Stdin.after(2830ms, "q")
  expect run_main() == 0
  expect last_screen().contains("Time 0:02.00")
}
