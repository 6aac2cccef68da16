// Runs the built program, PROGRAM, on a terminal of its own, for the scripts in this folder.
import exec
import settings
import system { Setting }
import tasks
import extra/tui

// `screen` is a terminal emulator, which the program's output is played on.
pub type Running { child: exec.Child, screen: tui.Pane }

// The default shelf is below the script's own folder, so it isn't the user's.
pub fn start(shelf: Str? = none, data_home: Setting = "data") -> Running {
  program = settings.text("PROGRAM") else panic("PROGRAM isn't set")
  command: exec.Command = if shelf is some(path) {
    "{program} --shelf {exec.any_argument(path)}"
  } else {
    "{program}"
  }

  options = exec.Start {
    input: :terminal,
    output: :terminal,
    error: :pipe,
    rows: 24,
    columns: 80,
    settings: [exec.EnvVar { name: "XDG_DATA_HOME", value: data_home }],
    input_permit: exec.any_input(),
  }

  :started(child) = exec.start(command, options) else panic("it didn't start")
  Running { child, screen: tui.Pane.new(80, 24, 0) }
}

pub fn Running.wait_for(edit self, text: Str) {
  while not @screen.frame(0).text().contains(text) {
    output = @next(:input) catch _ { none }
    _ = @screen.push(output else panic("it didn't show {text}, but {@screen.frame(0).text()}"))
  }
}

// Waits for the program to draw something, and returns the text on the screen.
pub fn Running.next_screen(edit self) -> Text {
  _ = @screen.push(@next(:input) else panic("it has ended"))
  @screen.frame(0).text()
}

pub fn Running.press(self, keys: Str) {
  terminal = Exec.stream(@child, :input) else panic("it has no terminal")
  terminal.add(keys.bytes)
}

pub fn Running.quit(take self) {
  @press("q")

  // Read to the end, since it can't end while the terminal's buffer is full.
  _ = @read_to_end(:input)
  if not exec.wait_for_end(@child) is :exited(0) { panic("it didn't end cleanly") }
}

// Checks that it exits with 1 and draws nothing, and returns the last line of its standard error.
pub fn Running.refusal(take self) -> Text {
  if not @read_to_end(:input).is_empty() { panic("it used the terminal") }
  errors = @read_to_end(:error)
  if not exec.wait_for_end(@child) is :exited(1) { panic("it didn't exit with 1") }
  errors.lines().last() else panic("it didn't say why")
}

// The terminal is the :input stream, in both directions.
fn Running.next(self, stream: exec.Stream) -> List<u8>? {
  connection = Exec.stream(@child, stream) else panic("it has no {stream} stream")
  tasks.limit_waits(10s, () => connection.next())
}

fn Running.read_to_end(self, stream: exec.Stream) -> Text {
  var output = List<u8>()
  while @next(stream) is some(more) { output.extend(more) }
  output.utf8_lossy()
}
