// Starts the built program on shelves that a fake disk can't stand in for: named pipes, and links
// that meet the limits in package.stet.
import file_details
import io
import ./old_shelf
import ./running { Running }

fn check_refused(take game: Running, expected: [Str]) {
  message = game.refusal()
  for text in expected {
    if not message.contains(text) { panic("it didn't say {text}, but {message}") }
  }
}

fn check_shows_three_chicks(take game: Running) {
  game.wait_for("Time 0:00.00")
  game.press("s")
  game.wait_for("chick 3 of 3")
  game.quit()
}

fn check_link_out_of_data_folder() {
  link = "data/out-of-the-egg/shelf"
  io.make_folders("data/out-of-the-egg")
  io.make_folders("other")
  old_shelf.put("other/chicks")
  file_details.make_symlink("../../other/chicks", "data/out-of-the-egg/shelf")

  // The limits bar a link out of the data folder, even if --shelf names it.
  check_refused(running.start(), [link, "other/chicks", "--shelf FILE"])
  check_refused(running.start(link), [link, "other/chicks", "--shelf FILE"])
  check_shows_three_chicks(running.start("other/chicks"))
  check_shows_three_chicks(running.start(link, data_home: "elsewhere"))
  if io.read("other/chicks") != old_shelf.contents { panic("the shelf was changed") }
}

fn check_link_within_data_folder() {
  io.make_folders("within/out-of-the-egg")
  old_shelf.put("within/out-of-the-egg/chicks")
  file_details.make_symlink("chicks", "within/out-of-the-egg/shelf")
  check_shows_three_chicks(running.start(data_home: "within"))
}

fn check_link_into_missing_folder() {
  file_details.make_symlink("gone/shelf", "dangling")
  check_refused(running.start("dangling"), ["dangling", "gone/shelf, whose folder is missing"])
  if io.exists("gone") { panic("it made the folder") }
}

fn check_special_files() {
  file_details.make_pipe("pipe", 0o644)
  file_details.make_symlink("pipe", "link")
  for path in ["pipe", "link", "/dev/null"] {
    started_at = Clock.monotonic()
    check_refused(running.start(path), [path, "isn't an ordinary file"])
    if Clock.monotonic() - started_at > 1s { panic("it took over a second to refuse {path}") }
  }

  if io.stat_no_follow("pipe")?.kind != :pipe { panic("the pipe was replaced") }
}

fn main() {
  check_special_files()
  check_link_into_missing_folder()
  check_link_out_of_data_folder()
  check_link_within_data_folder()
}
