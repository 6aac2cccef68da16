// Shelves that can be read and not written.
import file_details
import io
import system
import tasks
import /test/old_shelf
import ../main { last_screen, look_at_shelf, run_beside, type_a_hatching }
import ../players
import ../shelf_file
import ../shelves { saved_times }

with main

const read_only_notice = "New chicks can't be saved: the shelf is read-only."

// Has the game use the old shelf, in a folder of its own, with these permissions.
fn use_kept_shelf(file_mode: Int, folder_mode: Int) {
  io.make_folders("kept")
  old_shelf.put("kept/shelf")
  file_details.chmod("kept/shelf", file_mode)
  file_details.chmod("kept", folder_mode)
  Env.arguments = ["--seed", "1", "--shelf", "kept/shelf"]
}

test "a read-only shelf starts the game, and isn't written, even in a read-only folder" {
  run_as_written()
  use_kept_shelf(0o444, each(0o755, 0o555))
  changes = Fs.changes_tried
  expect look_at_shelf().contains("chick 3 of 3")
  expect Fs.files["kept/shelf"] == old_shelf.contents and Fs.changes_tried == changes
}

test "the notice of a read-only shelf is on the shelf, and in each egg until the first move" {
  run_as_written()
  (file_mode, folder_mode) = each((0o444, 0o755), (0o644, 0o555))
  use_kept_shelf(file_mode, folder_mode)
  (keys, has_notice) = each(("s", true), ("", true), ("sk", false), ("sksn", true), ("sks", true))
  expect look_at_shelf(keys).contains(read_only_notice) == has_notice
}

test "the notice of a read-only shelf hides nothing in the egg" {
  run_as_written()
  use_kept_shelf(0o644, 0o755)
  plain = look_at_shelf("s")
  file_details.chmod("kept/shelf", 0o444)
  noted = look_at_shelf("s")
  expect noted.contains(read_only_notice)
  expect noted.replace(read_only_notice, "").lines().map(line => line.trim_end()) == plain.lines()
}

test "the notice of a read-only shelf goes when a save succeeds" {
  set_time_limit(120s)
  run_as_written()
  use_kept_shelf(0o444, 0o755)
  time = type_a_hatching(6s)
  Stdin.after(1m, "r")
  Stdin.after(2m, "q")
  exit_code = run_beside(() => {
    expect last_screen().contains(read_only_notice)
    file_details.chmod("kept/shelf", 0o644)
    _ = tasks.sleep(50s)
    expect last_screen().contains("chick 4 of 4") and not last_screen().contains("saved")
  })

  expect exit_code == 0 and saved_times("kept/shelf")[3] == time
  expect last_screen().contains("Time 0:00.00") and not last_screen().contains("saved")
}

test "whatever its modes, a shelf is called read-only just if a save is denied, and is left alone" {
  run_as_written()
  use_kept_shelf(each(0o644, 0o600, 0o444, 0o466), each(0o755, 0o555))
  Fs.ignores_modes = each(false, true)

  // A link's own folder has no bearing on a save.
  path = each("kept/shelf", "open/link", "locked/link")
  for folder in ["open", "locked"] {
    io.make_folders("./{folder}")
    file_details.make_symlink("../kept/shelf", "./{folder}/link")
  }

  file_details.chmod("locked", 0o555)
  Env.arguments = ["--shelf", path]
  (files, file, folder) = (copy Fs.files, io.stat("kept/shelf"), io.stat("kept"))
  has_notice = look_at_shelf().contains(read_only_notice)
  expect Fs.files == files and io.stat("kept/shelf") == file
  if has_notice { expect io.stat("kept") == folder }

  var is_denied = false
  shelf_file.save(system.any_path(path), [players.hatchling(9s)]) catch :io_error(:denied) {
    is_denied = true
  }

  expect has_notice == is_denied
}

test "the reason for a failed save isn't pushed off the screen by a long path" {
  run_as_written()
  path = "/long".repeat(40)
  io.make_folders(system.any_path("/long".repeat(39)))
  old_shelf.put(system.any_path(path))
  file_details.chmod(system.any_path(path), 0o444)
  Env.arguments = ["--seed", "1", "--shelf", path]
  time = type_a_hatching()
  for at in [1m, 2m] { Stdin.after(at, "q") }
  exit_code = run_beside(() => {
    for wait in [time, 1m] {
      _ = tasks.sleep(wait)
      expect last_screen().contains("Not saved yet") and last_screen().contains("access is denied")
      expect not last_screen().contains(read_only_notice)
    }
  })

  expect exit_code == 1 and Log.lines.any(line => line.contains("{path}: access is denied"))
}
