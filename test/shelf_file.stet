// Starts the built program on shelves that a fake disk can't stand in for, since it doesn't apply
// the limits in package.stet.
import file_details
import io
import ./running { Running }

const three_chicks: [u8] = embed "../src/samples/three_chicks.shelf"

fn check_refused(take game: Running, expected: [Str]) {
  message = game.refusal()
  for text in expected {
    if not message.contains(text) { panic("it didn't say {text}, but {message}") }
  }
}

fn check_shows_three_chicks(take game: Running) {
  game.wait_for("Time 0:00.00")
  game.press("s")
  game.wait_for("chick 3 of 3")
  game.quit()
}

fn check_link_out_of_data_folder() {
  link = "data/out-of-the-egg/shelf"
  io.make_folders("data/out-of-the-egg")
  io.make_folders("other")
  io.save("other/chicks", three_chicks)
  file_details.make_symlink("../../other/chicks", "data/out-of-the-egg/shelf")

  // The limits bar a link out of the data folder, even if --shelf names it.
  check_refused(running.start(), [link, "other/chicks", "--shelf FILE"])
  check_refused(running.start(link), [link, "other/chicks", "--shelf FILE"])
  check_shows_three_chicks(running.start("other/chicks"))
  check_shows_three_chicks(running.start(link, data_home: "elsewhere"))
  if io.read("other/chicks") != three_chicks { panic("the shelf was changed") }
}

fn check_link_within_data_folder() {
  io.make_folders("within/out-of-the-egg")
  io.save("within/out-of-the-egg/chicks", three_chicks)
  file_details.make_symlink("chicks", "within/out-of-the-egg/shelf")
  check_shows_three_chicks(running.start(data_home: "within"))
}

fn main() {
  check_link_out_of_data_folder()
  check_link_within_data_folder()
}
