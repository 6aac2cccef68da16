// Opens the shelf's file, looks to see if it can be written, and saves chicks in it.
import bytes
import file_details
import io
import ./file_problem { FileProblem }
import ./hatchling { Hatchling }
import ./merge { merges }
import ./refusal { Refusal }
import ./shelf { Shelf }

// `contents` is none if there's no file yet.
fn decode(contents: [u8]?) -> Shelf {
  bytes.try_decode<Shelf>(contents else return Shelf.new()) else fail FileProblem.damaged
}

// Anything but an ordinary file is refused, since a pipe or a device could be read forever.
pub fn load(path: Path) -> Shelf fails FileProblem {
  claim if succeeds { file_details.open_regular_file(path) returned _ }
  claim if succeeds {
    any io.File.read_all returned contents { bytes.try_decode<Shelf>(contents) == result }
  }

  decode(file_details.open_regular_file(path).read_all()) catch io.Error(error) {
    fail FileProblem.io_error(error.reason)
  }
}

// Reads the shelf, and first makes an empty one if there's none, which shows that it can be kept.
pub fn open(path: Path) -> Shelf fails Refusal {
  claim if succeeds { load(path) returned result }

  load_or_refuse(path) catch Refusal { problem: :cannot_read(:io_error(:missing)), .. } {
    make_if_missing(path) catch e {
      // A link into a missing folder fails with :denied, which would mislead.
      if e.reason is :denied and link_target(path) is some(target) {
        fail Refusal { path, problem: :cannot_make_target(target) }
      }

      fail Refusal { path, problem: :cannot_make(e.reason) }
    }

    load_or_refuse(path)
  }
}

fn load_or_refuse(path: Path) -> Shelf {
  claim if succeeds { load(path) returned result }

  load(path) catch problem {
    if problem is :io_error(:denied) and link_target(path) is some(target) {
      fail Refusal { path, problem: :denied_link(target) }
    }

    fail Refusal { path, problem: :cannot_read(problem) }
  }
}

// This only adds to a message, so any failure is taken to mean that it isn't a link.
fn link_target(path: Path) -> Text? {
  file_details.link_target(path).utf8_lossy() catch _ { none }
}

// How long a write waits for another copy of the game to finish its own.
const turn_wait = 2s

// Another copy may have saved a chick since the file was found missing, so this takes its turn and
// looks again. Unlike `io.save_new`, that also follows a link to a new name.
pub fn make_if_missing(path: Path) {
  claim never uses files except [io.update]

  io.update(path, wait: turn_wait, contents => {
    claim if contents is some(saved) {
      result == saved
    } else {
      bytes.try_decode<Shelf>(result) is some(made) and made.hatchlings.is_empty()
    }

    if contents is some(saved) { copy saved } else { bytes.encode(Shelf.new()) }
  })
}

data CalledOff {}

// Begins a save and calls it off, which leaves the file as it was. A full disk or another copy's
// save may soon pass, so neither counts.
pub fn is_read_only(path: Path) -> Bool {
  claim never uses files except [io.save_with]

  io.save_with(path, _ => {
    claim fails

    fail CalledOff {}
  }) catch e {
    return e is io.Error(error) and error.reason is :denied | :read_only
  }

  false
}

// Adds whichever of these chicks the file lacks. Since the game read it, another copy may have
// added to it, or it may have been removed or replaced.
pub fn save(path: Path, shown: [Hatchling]) fails FileProblem {
  claim if succeeds { io.update(path, _, _, _) returned _ }
  claim never uses files except [io.update]

  io.update(path, wait: turn_wait, contents => {
    claim if succeeds { is_saved_over(contents, shown, result) }
    claim fails == (contents is some(saved) and bytes.try_decode<Shelf>(saved) is none)

    merged_contents(contents, shown)
  }) catch io.Error(error) {
    fail FileProblem.io_error(error.reason)
  }
}

spec fn is_saved_over(contents: [u8]?, shown: [Hatchling], written: [u8]) -> Bool {
  bytes.try_decode<Shelf>(written) is some(after)
    and if contents is some(saved) {
      bytes.try_decode<Shelf>(saved) is some(before)
        and merges(before.hatchlings, shown, after.hatchlings)
    } else {
      merges([], shown, after.hatchlings)
    }
}

fn merged_contents(contents: [u8]?, shown: [Hatchling]) -> List<u8> {
  var shelf = decode(contents)
  shelf.merge(shown)
  bytes.encode(shelf)
}
