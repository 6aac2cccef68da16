// Asks the built program for its help. That ends it at once, so a test of main can't see the code.
import exec
import settings

fn main() {
  program = settings.text("PROGRAM") else panic("PROGRAM isn't set")

  // This fails unless it exits with 0.
  help = exec.output("{program} --help", timeout: 10s)
  for option in ["--kind KIND", "--seed N", "--shelf FILE"] {
    if not help.contains(option) { panic("it didn't name {option}, but said {help}") }
  }
}
