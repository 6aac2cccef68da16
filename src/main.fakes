// The fake machine on which the tests in runs/ run the real main, and the helpers that they share.
// Time is simulated, so waiting takes no time.
import sockets { FakeSignals }
import system { FakeDisk, FakeEnv, FakeLog, FakeStdin, FakeStdout }
import tasks
import unix { FakeTerminal }
import extra/tui
import ./game { Game }
import ./players { Habits, hen }

with Env = FakeEnv { vars: Map(), arguments: ["--seed", "1", "--shelf", "shelf"] },
  Fs, Disk, FileInfo, FileControl = FakeDisk.new(),
  Log = FakeLog.new(),
  Signals = FakeSignals.new(),
  Stdin = FakeStdin { input: [], stays_open: true },
  Stdout, Console = FakeStdout.new(),
  Terminal = FakeTerminal.new()

pub fn run_main() -> u8 { main() }

// Runs the game on a state that the test has made.
pub fn run_app(edit app: App) -> ui.Ending { run_on_screen("shelf", edit app) }

// Runs main, and does this beside it after a second, when the game has read its shelf. Returns the
// exit code.
pub fn run_beside<E>(meanwhile: concurrent fn() fails E) -> u8 {
  tasks.all(
    () => run_main(),
    () => {
      _ = tasks.sleep(1s)
      meanwhile()
    },
  ).0
}

// Types the keys that hatch the egg, each in the middle of a tick, and returns the score.
pub fn type_a_hatching(
  start: Duration = 0s,
  habits: Habits = Habits {},
  egg: Egg = hen(1),
) -> Duration {
  var now = start + game.tick_time / 2, score = 0s
  for move in players.moves(Game.new(egg), habits) {
    now += game.tick_time * move.ticks_before
    Stdin.after(now, players.key_for(move.action))
    score = move.game.time
  }

  score
}

// Only what changes is sent to the terminal, so this replays the output without switching back to
// the shell's screen.
pub fn last_screen(columns: Size = 80, rows: Size = 24) -> Text {
  var pane = tui.Pane.new(columns, rows, 0)
  _ = pane.push(Stdout.out.replace("\x1b[?1049l", ""))
  pane.frame(0).text()
}

// Starts the game, opens the shelf, presses any more keys and quits. Returns what was shown.
pub fn look_at_shelf(keys: Str = "") -> Text {
  Stdout.out = []
  Stdin.after(1s, "s{keys}")
  Stdin.after(2s, "q")
  expect run_main() == 0
  last_screen()
}
