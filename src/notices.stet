// What the screens say about saving.
import extra/tui { Frame }
import ./paint { ink }
import ./saving { Saving }

const read_only_notice = "New chicks can't be saved: the shelf is read-only."
const quit_warning = "Press q again to quit without saving."

const style = ink(paint.alarm)

pub fn draw_read_only(edit frame: Frame, column: Int, row: Int) {
  frame.put(column, row, read_only_notice, style)
}

// These take up to two rows, and hide whatever was to their right.
pub fn draw_all(edit frame: Frame, column: Int, row: Int, saving: Saving) {
  if saving.problem() is some(problem) {
    frame.put(column, row, "Not saved yet: {problem}".pad_end(frame.columns), style)
  } else if saving.is_read_only {
    frame.put(column, row, read_only_notice.pad_end(frame.columns), style)
  }

  if saving.quit_warning() is :shown {
    frame.put(column, row + 1, quit_warning.pad_end(frame.columns), ink(paint.alarm, bold: true))
  }
}
