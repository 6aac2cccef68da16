// Shelves that the game won't start on.
import file_details
import io
import system
import /test/old_shelf
import ../main { last_screen, look_at_shelf, run_main }
import ../players
import ../shelf_file
import ./obstacles { Obstacle, put_obstacle }

with main

// Expects main to exit with 1 at once, without drawing anything. Returns what it said.
fn refusal() -> Text {
  Stdin.after(2s, "q")  // A game that starts by mistake has to end too.
  started_at = Clock.monotonic()
  expect run_main() == 1 and Stdout.out.is_empty()
  expect Clock.monotonic() - started_at < 1s
  Log.lines.join("\n")
}

test "every refusal gives the shelf's whole path and a way to play, and changes nothing there" {
  run_as_written()
  data_home = each("/data", "/Ann's \"données\"", "/long".repeat(210))
  path = "{data_home}/out-of-the-egg/shelf"
  Env.vars["XDG_DATA_HOME"] = data_home
  Env.arguments = each([], ["--shelf", path])
  put_obstacle(each(Obstacle.all), system.any_path("{data_home}/out-of-the-egg"))
  look = (io.stat_no_follow(system.any_path(path)) catch _ { none }, copy Fs.files)

  message = refusal()
  expect message.contains(path) and message.contains("--shelf FILE")
  expect look == (io.stat_no_follow(system.any_path(path)) catch _ { none }, Fs.files)
}

test "a file that isn't a shelf is named, with what to do about it" {
  run_as_written()
  default_shelf = "/data/out-of-the-egg/shelf"
  Env.vars["XDG_DATA_HOME"] = "/data"
  Env.arguments = each([], ["--shelf", default_shelf])
  Fs.files[default_shelf] = copy "shopping list".bytes
  message = refusal()
  expect message.contains("{default_shelf}: can't read the shelf")
  expect message.contains("aside") and message.contains("--shelf FILE")
  expect Fs.files[default_shelf] == "shopping list"

  io.rename(system.any_path(default_shelf), "aside")
  expect look_at_shelf().contains("No chick has hatched yet.")
}

test "a shelf file with a wrong byte is refused, or still has every chick" (at: u16, byte: u8) {
  run_as_written()
  var damaged = copy old_shelf.contents
  damaged[at % damaged.size] = byte
  Fs.files["shelf"] = damaged
  Stdin.after(10ms, "shh")
  Stdin.after(20ms, "q")
  if run_main() == 0 {
    expect last_screen().contains("chick 1 of 3") and Log.lines.is_empty()
  } else {
    expect Log.lines.any(line => line.contains("can't read the shelf"))
  }

  expect Fs.files["shelf"] == damaged
}

test "the game doesn't start if the shelf's folder doesn't exist, and makes nothing" {
  run_as_written()
  path = each("no/such/shelf", "new/")
  Env.arguments = ["--seed", "3", "--shelf", path]
  expect refusal().contains(path) and io.list_names(".").is_empty()
}

test "the game doesn't start on a link into a folder that doesn't exist" {
  run_as_written()
  file_details.make_symlink("gone/shelf", "link")
  Env.arguments = ["--shelf", "link"]
  expect refusal().contains("link") and io.list_names(".") == ["link"]
  expect file_details.link_target("link") == "gone/shelf"
}

test "the game doesn't start if it may not write in the new shelf's folder" {
  run_as_written()
  file_details.make_folder("locked", 0o555)
  Env.arguments = ["--shelf", "locked/shelf"]
  expect refusal().contains("locked/shelf") and io.list_names("locked").is_empty()
}

test "the game doesn't start if there's no room for a new shelf" {
  run_as_written()
  Fs.free_bytes = 0
  expect refusal().contains("shelf: can't make the shelf") and io.list_names(".").is_empty()
}

test "wherever a new shelf is put, the game starts just if a chick can be saved there" {
  run_as_written()
  file_details.make_folder("open", 0o755)
  file_details.make_folder("locked", 0o555)
  Fs.files["file"] = []
  folder = each("", "open/", "locked/", "file/", "gone/", "open/gone/", "gone/../", "open/../")
  var path = folder + each("new", "new/", "new/.")
  if each(false, true) {
    file_details.make_symlink(system.any_path(path), "link")
    path = "link"
  }

  Env.arguments = ["--shelf", path]
  Stdin.after(10ms, "q")
  has_started = run_main() == 0
  var is_saved = true
  shelf_file.save(system.any_path(path), [players.hatchling(9s)]) catch _ { is_saved = false }
  expect has_started == is_saved
  expect not io.exists("gone") and not io.exists("open/gone")
}
