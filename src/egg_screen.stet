// The screen for a chick that's still inside: the map, its gauges and a line of advice.
import extra/tui { Frame }
import ./advice
import ./chick { Chick, pulse_wave }
import ./egg { Egg, Kind }
import ./game { Game }
import ./grid
import ./laying
import ./notices
import ./paint { Rgb, cream, ink, muted }
import ./portrait
import ./shelf { Shelf }
import ./shell_map

const map_top = 2
const gauges_left = 21
const bar_left = gauges_left + 9
const bar_width = pulse_wave.size

const bridge_style = ink(cream, paint.alarm, bold: true)

const flash_time = 300ms

// The hold at which its bar is full, which is about that of a whole shell.
table full_hold(kind: Kind) -> Int {
  :hen   => 96
  :duck  => 72
  :goose => 180
}

pub fn draw(edit frame: Frame, game: Game, shelf: Shelf, is_read_only: Bool) {
  frame.put(4, 0, "OUT OF THE EGG", ink(paint.yolk, bold: true))
  frame.put(gauges_left, 0, game.egg.title(), ink(cream))
  frame.put(64, 0, "Time {paint.stopwatch(game.time)}", ink(cream, bold: true))
  draw_map(edit frame, game)
  portrait.draw_egg(edit frame, 4, 19, game.shell, game.egg, game.beak)
  draw_gauges(edit frame, game)
  draw_bests(edit frame, game.egg, shelf)
  draw_legend(edit frame, game.egg.kind)

  if is_read_only and game.stage is :waiting { notices.draw_read_only(edit frame, gauges_left, 19) }

  (line, color) = advice.choose(game)
  frame.put(min(gauges_left, frame.columns - 1 - line.size), 20, line, ink(color))
  paint.put_keys(edit frame, 4, 23, [
    ("←→", "turn"),
    ("↑↓", "aim"),
    ("Space", "peck"),
    ("Enter", "push"),
    ("s", "shelf"),
    ("q", "quit"),
  ])
}

fn draw_map(edit frame: Frame, game: Game) {
  shell_map.draw(edit frame, map_top, game.shell)

  // Until half of the ring is cut, marking its bridges would give the best route away.
  bridges = game.weakest.bridges(game.shell)
  if bridges.size <= grid.columns / 2 {
    for spot in bridges {
      shell_map.mark(
        edit frame,
        map_top,
        game.shell,
        spot,
        "={game.shell.at(spot).uncut}",
        bridge_style,
      )
    }
  }

  if game.recent_news(flash_time) is some(:pecked(peck)) {
    for spot in peck.cracked {
      glyph = shell_map.glyph(game.shell, spot)
      shell_map.mark(
        edit frame,
        map_top,
        game.shell,
        spot,
        glyph,
        ink(paint.night, paint.yolk, bold: true),
      )
    }
  }

  // The beak shows the pulse too, so that the player can keep their eyes on the map.
  color = pulse_color(game.chick.pulse())
  column = shell_map.screen_column(game.beak.column)
  frame.put(column, map_top + game.beak.row, "><", ink(paint.night, color, bold: true))
  pointer = if game.chick.is_on_green() { "▼▼" } else { "▽▽" }
  frame.put(column, map_top - 1, pointer, ink(color))
}

fn draw_bests(edit frame: Frame, egg: Egg, shelf: Shelf) {
  if shelf.best_time(egg.kind) is some(best) {
    frame.put(gauges_left, 21, "Best {egg.kind.name} {paint.stopwatch(best)}", ink(muted))
  }

  if shelf.best_time_on(egg) is some(best) {
    frame.append("    Best on this egg {paint.stopwatch(best)}", ink(muted))
  }
}

fn draw_legend(edit frame: Frame, kind: Kind) {
  frame.put(4, 22, "", ink(muted))
  shell_map.append_legend(edit frame, kind)
  frame.append("=3", bridge_style)
  frame.append(" bridge   ", ink(muted))
  frame.append("><", ink(paint.night, pulse_color(chick.green_pulse), bold: true))
  frame.append(" beak", ink(muted))
}

fn pulse_color(pulse: Int) -> Rgb {
  if chick.is_green(pulse) {
    paint.leaf
  } else {
    paint.rgb(150, 90, 230).toward(paint.sky, pulse * pulse / 100)
  }
}

fn draw_gauges(edit frame: Frame, game: Game) {
  body = game.chick
  draw_pulse(edit frame, 12, body)
  frame.append("  peck {body.force(:peck)}, {under_beak(game)}", ink(muted))

  draw_bar(edit frame, 14, "Strength", body.strength, chick.full, paint.yolk)
  frame.append("  {body.strength / 10}%", ink(muted))

  breath_color = if body.breath < advice.low_breath { paint.alarm } else { paint.sky }
  draw_bar(edit frame, 16, "Breath", body.breath, chick.full, breath_color)
  frame.append("  {body.breath / 10}%, {air_quality(game.air())}", ink(muted))

  hold_color = if advice.is_cap_loose(game) { paint.leaf } else { paint.orange }
  draw_bar(edit frame, 18, "Bridges", game.weakest.hold, full_hold(game.egg.kind), hold_color)
  frame.append("  hold {game.weakest.hold}, best push {body.peak_force(:push)}", ink(muted))
}

fn draw_pulse(edit frame: Frame, row: Int, body: Chick) {
  frame.put(gauges_left, row, "Pulse", ink(cream))
  frame.put(bar_left + body.phase, row - 1, "▼", ink(pulse_color(body.pulse())))
  heights = "▁▂▃▄▅▆▇█".char_list()
  for phase, pulse in pulse_wave {
    color = pulse_color(pulse).toward(paint.night, if phase == body.phase { 0 } else { 55 })
    frame.put(bar_left + phase, row, "{heights[pulse * (heights.size - 1) / 100]}", ink(color))
  }
}

fn draw_bar(edit frame: Frame, row: Int, title: Str, amount: Int, full: Int, color: Rgb) {
  filled = min((amount * bar_width).ceil_div(full), bar_width)
  frame.put(gauges_left, row, title, ink(cream))
  frame.put(bar_left, row, "█".repeat(filled), ink(color))
  frame.append("░".repeat(bar_width - filled), ink(paint.shadow))
}

fn under_beak(game: Game) -> Text {
  cell = game.shell.at(game.beak)
  if game.shell.has_closed_pore(game.beak) {
    if cell.is_cracked() { "cracked pore" } else { "on pore {cell.uncut}" }
  } else if cell.has_hole {
    "on a hole"
  } else if cell.is_cracked() {
    "on a crack"
  } else if laying.is_vein(game.egg.kind, cell) {
    "on vein {cell.uncut}"
  } else {
    "on shell {cell.uncut}"
  }
}

fn air_quality(air: Size) -> Str {
  if air == 0 {
    "no fresh air"
  } else if air <= chick.breath_per_tick {
    "a little air"
  } else {
    "fresh air"
  }
}
