// Saving the shelf, and quitting without losing a chick.
//
// A chick is saved just after it hatches. If that fails, play goes on, and the save is tried again
// at the next hatching and at q. If it fails at q too, the game warns instead of quitting. Another
// q then quits, and any other key takes the warning down. However the game ends, main has one last
// try.
import bytes
import extra/term_ui as ui
import ./app { App }
import ./file_problem { FileProblem }
import ./shelf { Shelf }
import ./shelf_file

// A save holds up the screen, so it waits this long, which lets the hatching be drawn first.
const autosave_delay = 1ms

// This is long enough to read the keys that are waiting, and too short to notice.
const warning_delay = 30ms

// The warning that q would lose a chick. It's only `due` for a moment after the save has failed,
// while the keys that were typed meanwhile are read, so that none of those can answer it.
pub type QuitWarning = off | due(since: MonotonicTime) | shown

// Unless it's `saved`, a chick has hatched since the last save that succeeded.
type Status = saved | untried | failed(problem: FileProblem, warning: QuitWarning)

pub type Saving {
  status: Status = :saved,
  // The shelf was read-only at the start, and no save has succeeded since.
  pub readonly is_read_only: Bool,
}

pub fn Saving.new(is_read_only: Bool) -> Saving { Saving { is_read_only } }

pub fn Saving.has_unsaved(self) -> Bool { @status is not :saved }

pub fn Saving.problem(self) -> FileProblem? {
  claim result is none or @has_unsaved()

  if @status is :failed(problem, _) { problem } else { none }
}

pub fn Saving.quit_warning(self) -> QuitWarning {
  claim result == :off or @has_unsaved()

  if @status is :failed(_, warning) { warning } else { :off }
}

// An earlier failure stays on the screen until the next try.
pub fn Saving.mark_hatched(edit self) {
  if @status is :saved { @status = :untried }
}

pub fn Saving.mark_saved(edit self) { (@status, @is_read_only) = (:saved, false) }

pub fn Saving.mark_failed(edit self, problem: FileProblem) { @status = :failed(problem, :off) }

// There's nothing to warn of unless a save has failed.
pub fn Saving.set_quit_warning(edit self, warning: QuitWarning) {
  if @status is :failed(problem, _) { @status = :failed(problem, warning) }
}

// Saves the whole shelf, unless no chick is unsaved.
pub fn save(path: Path, edit app: App) {
  claim app.saving.has_unsaved() == (app.saving.problem() is not none)
  claim before shelf_file.save(saved_at, shown) {
    (old app.saving).has_unsaved() and saved_at == path and shown == old app.shelf.hatchlings
  }

  // A chick counts as saved only once a save has made a file with every chick that the game shows.
  claim before App.mark_saved(current) {
    shelf_file.save returned _ and any shelf_file.merged_contents returned contents {
      bytes.try_decode<Shelf>(contents) is some(saved)
        and every hatchling in current.shelf.hatchlings { saved.hatchlings.has(hatchling) }
    }
  }

  if not app.saving.has_unsaved() { return }
  shelf_file.save(path, app.shelf.hatchlings) catch problem {
    app.mark_save_failed(problem)
    return
  }

  app.mark_saved()
}

// Saves once after each hatching. Call it on every pass of the view.
pub fn autosave(path: Path, edit app: App) {
  // A timer fires only once for a name, so a save that fails isn't tried over and over. The next
  // chick changes the shelf's size, and so starts a new timer.
  timer = "save {app.shelf.hatchlings.size}"
  if app.saving.has_unsaved() and ui.after(timer, autosave_delay) {
    // If there's a warning, a q got in before the timer, and has just tried.
    if app.saving.quit_warning() is :off { save(path, edit app) }
  }
}

// Quits at q, and raises, shows and takes down the warning. Call it on every pass of the view.
// `fits` says whether the terminal has room for the warning. `try_to_save` is `save`, except in
// tests that have no disk.
pub fn handle_quitting(edit app: App, fits: Bool, try_to_save: fn(edit App)) {
  ui.intercept_keys(event => {
    if event != :key(:char('q'), :plain) { app.set_quit_warning(:off) }
    false
  })

  if ui.is_pressed(:char('q')) { quit_or_warn(edit app, fits, try_to_save) }

  // A timer alone won't do, since it would count from before the save, which may have been slow.
  if fits and app.saving.quit_warning() is :due(since) and ui.every("warn", 10ms) {
    if Clock.monotonic() - since >= warning_delay { app.set_quit_warning(:shown) }
  }
}

// After the warning, or with no room for one, the last try at saving is left to main.
fn quit_or_warn(edit app: App, fits: Bool, try_to_save: fn(edit App)) {
  claim if ui.quit called {
    not app.saving.has_unsaved() or not fits or (old app.saving).quit_warning() == :shown
  }

  if not fits or app.saving.quit_warning() is :shown {
    ui.quit()
  } else if app.saving.quit_warning() is :off {
    try_to_save(edit app)
    if app.saving.has_unsaved() { app.set_quit_warning(:due(Clock.monotonic())) } else { ui.quit() }
  }
}
