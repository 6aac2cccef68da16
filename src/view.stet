// Which screen is shown, and what each key does.
import extra/term_ui as ui
import extra/tui { Frame, Key }
import ./app { App }
import ./egg { Egg, Kind }
import ./egg_screen
import ./game { Action }
import ./paint
import ./portrait
import ./saving
import ./shelf_screen

const screen_columns = 80
const screen_rows = 24

const lift_step_time = 70ms

const action_keys: [(Key, Action)] = [
  (:left, :left),
  (:char('h'), :left),
  (:right, :right),
  (:char('l'), :right),
  (:up, :up),
  (:char('k'), :up),
  (:down, :down),
  (:char('j'), :down),
  (:char(' '), :peck),
  (:enter, :push),
  (:char('p'), :push),
]

const kind_keys: [(Key, Kind)] = [(:char('1'), :hen), (:char('2'), :duck), (:char('3'), :goose)]

// This runs again after every key or timer, so change the state only inside a handler, such as
// `if ui.is_pressed(…)` or `if ui.every(…)`.
pub fn show(edit app: App, try_to_save: fn(edit App)) {
  ui.with_size((columns, rows) => {
    fits = columns >= screen_columns and rows >= screen_rows

    // This comes before the clock is read, so that the time that a save takes to fail isn't played.
    saving.handle_quitting(edit app, fits, try_to_save)
    keep_time(edit app, fits and not app.shows_shelf)
    if not fits {
      ui.text(
        "Paused. The egg needs a terminal of {screen_columns} by {screen_rows}, or press q to quit."
      )
    } else if app.shows_shelf {
      show_shelf(edit app)
    } else {
      show_egg(edit app)
    }
  })
}

// This needs no handler, since a second reading at the same time changes nothing. The timer only
// wakes the view. `ui.every` can't count the ticks, as it starts its period again after each pause.
fn keep_time(edit app: App, is_playing: Bool) {
  now = ui.elapsed()
  app.keep_time(now, is_playing)
  if is_playing {
    _ = ui.after("tick {now.micros()}", app.ticker.time_to_tick())
  }
}

fn show_egg(edit app: App) {
  // Whichever key is pressed, it neither gains nor loses time.
  claim app.game.time == old app.game.time and app.ticker == old app.ticker

  is_read_only = app.saving.is_read_only
  centered((edit frame) => egg_screen.draw(edit frame, app.game, app.shelf, is_read_only))
  for (key, action) in action_keys {
    if ui.is_pressed(key) { app.act(action, Clock.now()) }
  }

  if ui.is_pressed(:char('s')) { app.open_shelf() }
}

// Space and Enter do nothing here, so that one push too many can't skip the hatching.
fn show_shelf(edit app: App) {
  claim before App.start_egg(current, started) {
    random_seed returned started.seed
      or (current.selected_hatchling() is some(hatchling) and hatchling.is_out_of(started))
  }

  centered((edit frame) => shelf_screen.draw(edit frame, app))
  if ui.is_pressed(:left) or ui.is_pressed(:char('h')) { app.select(app.selected - 1) }
  if ui.is_pressed(:right) or ui.is_pressed(:char('l')) { app.select(app.selected + 1) }
  if ui.is_pressed(:char('b')) { app.select_record_holder() }
  if ui.is_pressed(:char('s')) or ui.is_pressed(:escape) { app.close_shelf() }
  if ui.is_pressed(:char('n')) { app.start_egg(Egg { ..app.game.egg, seed: random_seed() }) }
  for (key, kind) in kind_keys {
    if ui.is_pressed(key) { app.start_egg(Egg { kind, seed: random_seed() }) }
  }

  if app.selected_hatchling() is some(hatchling) and ui.is_pressed(:char('r')) {
    app.start_egg(hatchling.egg())
  }

  if app.lift < portrait.max_lift and ui.every("lift", lift_step_time) { app.raise_cap() }
}

// A random egg's number is short enough to pass on to a friend.
pub fn random_seed() -> Int { Random.below(1_000_000) }

fn centered(draw: fn(edit Frame)) {
  ui.canvas((edit frame) => {
    var screen = Frame.new((screen_columns, screen_rows))
    paint.clear(edit frame)
    paint.clear(edit screen)
    draw(edit screen)

    // Just after the terminal has shrunk, the frame may be smaller than the screen.
    left = max(frame.columns - screen_columns, 0) / 2
    top = max(frame.rows - screen_rows, 0) / 2
    frame.put_frame(left, top, screen)
  })
}
