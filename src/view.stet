// Which screen is shown, and what each key does.
import extra/term_ui as ui
import extra/tui { Frame, Key }
import ./egg_screen
import ./game { Action, Game }
import ./paint

const screen_columns = 80
const screen_rows = 24

const action_keys: [(Key, Action)] = [
  (:left, :left),
  (:char('h'), :left),
  (:right, :right),
  (:char('l'), :right),
  (:up, :up),
  (:char('k'), :up),
  (:down, :down),
  (:char('j'), :down),
  (:char(' '), :peck),
  (:enter, :push),
  (:char('p'), :push),
]

// This runs again after every key or timer, so change the state only inside a handler, such as
// `if ui.is_pressed(…)` or `if ui.every(…)`.
pub fn show(edit playing: Game) {
  if ui.is_pressed(:char('q')) { ui.quit() }
  ui.with_size((columns, rows) => {
    if columns < screen_columns or rows < screen_rows {
      ui.text(
        "Paused. The egg needs a terminal of {screen_columns} by {screen_rows}, or press q to quit."
      )
    } else {
      show_egg(edit playing)
    }
  })
}

fn show_egg(edit playing: Game) {
  for (key, action) in action_keys {
    if ui.is_pressed(key) { playing.act(action) }
  }

  if ui.every("tick", game.tick_time) { playing.tick() }
  centered((edit frame) => egg_screen.draw(edit frame, playing))
}

fn centered(draw: fn(edit Frame)) {
  ui.canvas((edit frame) => {
    var screen = Frame.new((screen_columns, screen_rows))
    paint.clear(edit frame)
    paint.clear(edit screen)
    draw(edit screen)

    // Just after the terminal has shrunk, the frame may be smaller than the screen.
    left = max(frame.columns - screen_columns, 0) / 2
    top = max(frame.rows - screen_rows, 0) / 2
    frame.put_frame(left, top, screen)
  })
}
