// Saves 20,000 chicks over as many, and starts the built program on the result. A script isn't
// optimized, so this compares the save's time with a load's. slow/save_time.stet has the real time.
import ../src/shelf_file
import ./clutch
import ./running

fn time_of<E>(work: fn() fails E) -> Duration {
  started_at = Clock.monotonic()
  work()
  Clock.monotonic() - started_at
}

fn main() {
  shown = clutch.chicks(0, 20_000)
  shelf_file.save("shelf", clutch.chicks(10_000, 20_000).reversed())

  // A save that searched the file for each chick would take far longer than this.
  to_load = time_of(() => _ = shelf_file.load("shelf"))
  to_save = time_of(() => shelf_file.save("shelf", shown))
  if to_save > to_load * 15 { panic("a save took {to_save}, and loading only {to_load}") }

  var game = running.start("shelf")
  game.wait_for("Time 0:00.00")
  game.press("s")
  game.wait_for("chick 30000 of 30000")
  game.quit()
}
