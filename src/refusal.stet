// Why the game won't start on a shelf, and how the player is told.
import system { FsError }
import ./file_problem { FileProblem }

pub data Refusal { path: Path, problem: Problem }

pub type Problem =
  | cannot_read(FileProblem)
  | denied_link(target: Text)
  | cannot_make(FsError)
  | cannot_make_target(target: Text)
  | cannot_make_folder(FsError)

// A quoted path would be escaped and cut short, and the player may need to copy it.
pub Refusal is Shown {
  fn text(self) -> LogLine {
    "{system.unquoted_line(@path.display())}: {describe(@problem)}. {advise(@problem)}"
  }
}

fn describe(problem: Problem) -> LogLine {
  match problem {
    :cannot_read(:io_error(:not_file)) => "can't read the shelf: it isn't an ordinary file"
    :cannot_read(reason) => "can't read the shelf: {reason}"
    :denied_link(target) => "can't read the shelf: it's a link to {target}, and access is denied"
    :cannot_make(:missing) => "can't make the shelf: its folder doesn't exist"
    :cannot_make(:invalid) => "can't make the shelf: a file can't have that name"
    :cannot_make(reason) => "can't make the shelf: {reason}"
    :cannot_make_target(target) =>
      "can't make the shelf: it's a link to {target}, whose folder is missing or can't be written"
    :cannot_make_folder(reason) => "can't make its folder: {reason}"
  }
}

fn advise(problem: Problem) -> LogLine {
  match problem {
    :cannot_read(:damaged) =>
      "Move it aside to start an empty shelf, or choose another with --shelf FILE."
    :denied_link(_) => "Links can't leave the data folder, so name the file with --shelf FILE."
    else => "Choose another with --shelf FILE."
  }
}
