// Things that keep a shelf from being read, made or saved.
import file_details
import io
import /test/old_shelf
import ../main

with main

pub type Obstacle =
  | damaged_file
  | empty_file
  | unreadable_file
  | folder
  | pipe
  | link_to_itself
  | link_into_nothing
  | locked_folder
  | file_for_folder
  | full_disk

pub fn put_obstacle(obstacle: Obstacle, folder: Path) {
  path: Path = "{folder}/shelf"
  io.make_folders(folder)
  match obstacle {
    :damaged_file => io.save(path, old_shelf.contents[1..])
    :empty_file => io.save(path, [])
    :unreadable_file => {
      old_shelf.put(path)
      file_details.chmod(path, 0o200)
    }
    :folder => io.make_folders(path)
    :pipe => file_details.make_pipe(path, 0o644)
    :link_to_itself => file_details.make_symlink("shelf", path)
    :link_into_nothing => file_details.make_symlink("gone/shelf", path)
    :locked_folder => file_details.chmod(folder, 0o555)
    :file_for_folder => {
      io.remove(folder)
      io.save(folder, "shopping list")
    }
    :full_disk => Fs.free_bytes = 0
  }
}
