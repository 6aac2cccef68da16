// Types into the built program, and checks what it draws.
//
// Keep this to starting, a key or two and quitting. Test whole screens with a ui.Session.
import ./running

fn main() {
  var game = running.start()
  game.wait_for("Time 0:00.00")
  game.press(" ")
  game.wait_for("Time 0:01")
  game.press("s")
  game.wait_for("No chick has hatched yet.")
  game.press("3")
  game.wait_for("Goose egg")
  game.quit()
}
