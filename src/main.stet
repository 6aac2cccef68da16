// out-of-the-egg [--kind KIND] [--seed N] [--shelf FILE]
//
// Runs the game on the terminal until the player quits, and saves each shell as its chick hatches.
import cli
import io
import screen_io { ScreenIo }
import settings
import system
import terminal
import extra/term_ui as ui
import ./app { App }
import ./egg { Egg, Kind }
import ./refusal { Refusal }
import ./shelf
import ./saving
import ./shelf_file
import ./view

// Peck, turn and push your way out of an egg.
data Options {
  kind: Kind = :hen,  // start with this kind of egg
  seed: Int?,         // start with the egg that has this number
  shelf: cli.File?,   // keep the shells in FILE, and not in your data folder
}

Options is cli.Cli {
  kind as "--kind KIND", seed as "--seed N", shelf as "--shelf FILE"
}

// How long the program has to finish after a signal such as SIGTERM.
const time_to_stop = 5s

// A chick waits to be saved until a save of the whole shelf has succeeded.
claim never uses App.mark_saved except [saving.save]
claim never uses shelf_file.save except [saving.save]

// No other key or screen can quit without the warning.
claim never uses ui.quit except [saving.quit_or_warn]

// The game starts only once it has read a shelf's file at the path where it will save.
claim before run_on_screen(path, _) { shelf_file.open(path) returned _ }

claim never uses files except [
  files.read,
  io.make_folders,
  shelf_file.make_if_missing,
  shelf_file.is_read_only,
  shelf_file.save,
]

fn shelf_path(options: Options) -> Path {
  if options.shelf is some(file) { return file.path() }
  folder = settings.path("XDG_DATA_HOME/out-of-the-egg")
    else settings.path("HOME/.local/share/out-of-the-egg")
    else fail settings.invalid("HOME", "it isn't set, so pass --shelf FILE")
  path: Path = "{folder}/shelf"
  io.make_folders(folder) catch e {
    fail Refusal { path, problem: :cannot_make_folder(e.reason) }
  }

  path
}

// Takes over the terminal, runs the view until it ends, and then puts the terminal back.
fn run_on_screen(path: Path, edit app: App) -> ui.Ending {
  // A fresh App would forget the chicks that are waiting to be saved.
  claim never uses App.new

  options = ui.Options { uses_mouse: false }
  (ending, received) = terminal.full_screen(time_to_stop, screen => with ScreenIo = screen.io() {
    ui.run(edit app, options, (edit draft, edit provider) => with ui.View = edit provider {
      view.show(edit draft, (edit current) => saving.save(path, edit current))
      saving.autosave(path, edit draft)
    })
  })

  // If a signal stopped the program, it exits by that signal once main has returned.
  if received is some(signal) { Signals.exit_with_signal(signal) }
  ending
}

table exit_code_for(ending: ui.Ending) -> u8 {
  :quit        => 0
  :interrupted => 130  // as a shell reports Ctrl-C
}

fn main() -> u8 {
  // However the game ends, there's one more try at saving.
  claim after run_on_screen returned _ { saving.save called }
  claim after run_on_screen failed _ { saving.save called }

  options = cli.read<Options>("out-of-the-egg") catch e { return cli.report(e) }
  path = shelf_path(options) catch e {
    return io.report(1, "out-of-the-egg: there's nowhere to keep the shelf: {e}")
  }

  earlier = shelf_file.open(path) catch e { return io.report(1, "out-of-the-egg: {e}") }

  first_egg = Egg { kind: options.kind, seed: options.seed else view.random_seed() }
  var app = App.new(first_egg, earlier, shelf_file.is_read_only(path))
  exit_code = exit_code_for(run_on_screen(path, edit app)) catch e {
    io.report(1, "out-of-the-egg: can't use the terminal: {e}")
  }

  saving.save(path, edit app)
  if app.saving.problem() is some(problem) {
    whole_path = system.unquoted_line(path.display())
    return io.report(1, "out-of-the-egg: can't save the newest shells: {whole_path}: {problem}")
  }

  exit_code
}
