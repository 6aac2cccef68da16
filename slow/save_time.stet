// Hatches chicks in the built program on a shelf of 20,000, and checks that each is saved within a
// second. It plays in real time, so it takes about five minutes. Run it in an empty folder, with
// the program's path in PROGRAM.
import io
import tasks
import ../src/file_problem { FileProblem }
import ../src/shelf_file
import ../test/clutch
import ../test/running { Running }

// Pecks along the middle row by what's on the screen, and returns when it made the last push.
fn hatch(edit game: Running) -> MonotonicTime {
  var pushed_at = Clock.monotonic()
  loop {
    screen = game.next_screen()
    is_green = screen.contains("▼▼")
    needs_hole = screen.contains("Short of breath") and screen.contains("on a crack")
    if screen.contains("hatched in") { return pushed_at }
    if screen.contains("The cap is loose") {
      if is_green {
        pushed_at = Clock.monotonic()
        game.press("\r")
      }
    } else if not needs_hole and not screen.contains("on shell") {
      game.press("l")
      _ = tasks.sleep(60ms)
    } else if is_green and not screen.contains("A tired chick") {
      game.press(" ")
      game.wait_for("▽▽")
    }
  }
}

fn check_save(name: Str, expected_size: Size, mishap: fn() fails io.Error | FileProblem) {
  io.remove("shelf")
  shelf_file.save("shelf", clutch.chicks(0, 20_000))
  var game = running.start("shelf")
  game.wait_for("Time 0:00.00")
  mishap()

  before = io.stat("shelf")?.size
  pushed_at = hatch(edit game)
  while io.stat("shelf")?.size == before and Clock.monotonic() - pushed_at < 1s {
    if tasks.sleep(5ms) is not :woke { return }
  }

  time = Clock.monotonic() - pushed_at
  game.quit()
  Console.print("{name}: {time}")
  if time >= 1s { panic("a save over {name} took a second or more") }
  if shelf_file.load("shelf").hatchlings.size != expected_size {
    panic("{name} has the wrong chicks")
  }
}

fn main() {
  check_save("the same shelf", 20_001, () => {})
  check_save("no file", 20_001, () => io.remove("shelf"))
  check_save("another shelf", 30_001, () => {
    io.remove("shelf")
    shelf_file.save("shelf", clutch.chicks(10_000, 20_000).reversed())
  })
}
