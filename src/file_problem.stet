// Why the shelf's file couldn't be read or saved.
import system { FsError }

pub type FileProblem = damaged | io_error(FsError)

// This leaves out the path, so that it always fits on the screen.
pub FileProblem is Shown {
  fn text(self) -> LogLine {
    match self {
      :damaged => "its file is damaged, or holds something else"
      :io_error(reason) => "{reason}"
    }
  }
}
