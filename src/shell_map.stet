// Draws the unrolled shell. A cell is two characters wide, so that it's about square.
import extra/tui { Frame, Style }
import ./egg { Kind }
import ./grid { Spot, columns, rows }
import ./laying
import ./paint { ink, rgb }
import ./shell { Cell, Shell, Thickness, max_thickness }

// The screen's column for the map's first one. Beyond each seam is a copy of the far column.
const left = 4

// Seen from inside, thin shell lets more light through.
const thin_color = rgb(255, 232, 178)
const thick_color = rgb(128, 74, 44)
const crack_color = rgb(46, 26, 24)

// Thicker shell has more speckles, so the map can be read without color.
const speckles: [Str; max_thickness] = ["  ", "  ", " .", " :", ".:", "::", "##"]

// This takes the place of the left half of a pore that hasn't been opened.
const pore_sign = "@"
const pore_style = ink(paint.night, paint.sky, bold: true)

const rising = "\u{2571}"
const falling = "\u{2572}"

pub fn screen_column(column: grid.Column) -> Int { left + 2 * column }

pub fn draw(edit frame: Frame, top: Int, shell: Shell) {
  for spot in grid.all_spots {
    mark(edit frame, top, shell, spot, glyph(shell, spot), style(shell.at(spot)))
  }

  for row in 0..rows {
    draw_beyond_seam(edit frame, left - 3, top, shell, Spot { column: columns - 1, row })
    draw_beyond_seam(edit frame, left + 2 * columns + 1, top, shell, Spot { column: 0, row })
    for seam in [left - 1, left + 2 * columns] { frame.put(seam, top + row, "┊", ink(paint.muted)) }
  }
}

fn draw_beyond_seam(edit frame: Frame, column: Int, top: Int, shell: Shell, spot: Spot) {
  (color, background) = colors(shell.at(spot))
  faded = ink(color.toward(paint.night, 45), background.toward(paint.night, 45))
  frame.put(column, top + spot.row, glyph(shell, spot), faded)
  if shell.has_closed_pore(spot) { frame.put(column, top + spot.row, pore_sign, faded) }
}

// Draws one cell, perhaps over a map that has been drawn already. A pore shows through any mark.
pub fn mark(edit frame: Frame, top: Int, shell: Shell, spot: Spot, text: Str, mark_style: Style) {
  (column, row) = (screen_column(spot.column), top + spot.row)
  frame.put(column, row, text, mark_style)
  if shell.has_closed_pore(spot) { frame.put(column, row, pore_sign, pore_style) }
}

pub fn append_legend(edit frame: Frame, kind: Kind) {
  if laying.has_vein(kind) {
    append_entry(edit frame, whole(laying.thinnest(kind)), "pale vein")
  } else {
    append_scale(edit frame, laying.thinnest(kind))
  }

  append_entry(edit frame, whole(max_thickness), "thick")
  append_entry(edit frame, ("──", style(Cell { thickness: 1, uncut: 0 })), "crack")
  hole = ("()", style(Cell { thickness: 1, uncut: 0, has_hole: true }))
  match kind {
    :hen | :duck => append_entry(edit frame, hole, "air hole")
    :goose => {
      append_entry(edit frame, (pore_sign, pore_style), "pore")
      append_entry(edit frame, hole, "opened")
    }
  }
}

fn whole(thickness: Thickness) -> (Str, Style) {
  (speckles[thickness - 1], style(Cell { thickness, uncut: thickness }))
}

// Shows each thickness up to the greatest, which is left for the entry that follows.
fn append_scale(edit frame: Frame, thinnest: Thickness) {
  frame.append("thin ", ink(paint.muted))
  for thickness in thinnest..max_thickness {
    (text, text_style) = whole(thickness)
    frame.append(text, text_style)
  }
}

fn append_entry(edit frame: Frame, sample: (Str, Style), meaning: Str) {
  frame.append(sample.0, sample.1)
  frame.append(" {meaning}   ", ink(paint.muted))
}

fn style(cell: Cell) -> Style {
  (color, background) = colors(cell)
  ink(color, background, bold: cell.is_cracked())
}

fn colors(cell: Cell) -> (paint.Rgb, paint.Rgb) {
  if cell.has_hole { return (paint.night, paint.sky) }
  uncut = Thickness.of(cell.uncut) else return (paint.yolk, crack_color)
  background = thin_color.toward(thick_color, 100 * (uncut - 1) / (max_thickness - 1))
  (background.toward(crack_color, if uncut < cell.thickness { 80 } else { 18 }), background)
}

pub fn glyph(shell: Shell, spot: Spot) -> Text {
  cell = shell.at(spot)
  if cell.has_hole { return "()" }
  if cell.is_cracked() {
    return "{crack_half(shell, spot, -1)}{crack_half(shell, spot, 1)}"
  }

  if cell.uncut < cell.thickness { "`," } else { speckles[cell.uncut - 1] }
}

// Each half of a cracked cell points at the cracks that it joins on that side.
fn crack_half(shell: Shell, spot: Spot, side: i8) -> Str {
  is_left = side < 0
  above = is_crack(shell, spot.moved(side, -1))
  below = is_crack(shell, spot.moved(side, 1))
  if is_crack(shell, spot.moved(side, 0)) { return "─" }
  if above and below {
    return if is_left { ">" } else { "<" }
  }

  if above or below {
    return if above == is_left { falling } else { rising }
  }

  if is_crack(shell, spot.moved(0, -1)) or is_crack(shell, spot.moved(0, 1)) { return "│" }
  if is_left { "╶" } else { "╴" }
}

fn is_crack(shell: Shell, spot: Spot?) -> Bool { spot is some(at) and shell.at(at).is_cracked() }

test "a crack is drawn joined across the seam" {
  var shell = Shell.new(_ => 4), frame = Frame.new((80, rows))
  for (column, row) in [(34, 0), (35, 0), (0, 1)] { _ = shell.cut(Spot { column, row }, 4) }
  draw(edit frame, 0, shell)
  lines = frame.text().lines().map(line => copy line)
  expect lines[0].starts_with(" ─{falling}┊ : :") and lines[0].ends_with(" :╶──{falling}┊ :")
  expect lines[1].starts_with("  :┊{falling}╴ :") and lines[1].ends_with(" : :┊{falling}╴")
}

test "a crack that forks, or runs straight down, is drawn joined" {
  var shell = Shell.new(_ => 4)
  for (column, row) in [(5, 1), (6, 0), (6, 2), (9, 0), (9, 1)] {
    _ = shell.cut(Spot { column, row }, 4)
  }

  expect glyph(shell, Spot { column: 5, row: 1 }) == "╶<"
  expect glyph(shell, Spot { column: 9, row: 0 }) == "││"
}

test "thinner shell is paler" (thin: Thickness, thick: Thickness) {
  pale = colors(Cell { thickness: thin, uncut: thin }).1
  dark = colors(Cell { thickness: thick, uncut: thick }).1
  expect (thin < thick)
    == (pale.red > dark.red and pale.green > dark.green and pale.blue > dark.blue)
}

test "thicker shell has more speckles" {
  shell = Shell.new(spot => min(spot.column + 2, max_thickness))
  expect List.filled_by(6, column => glyph(shell, Spot { column, row: 0 })).join("")
    == "   . :.:::##"
}

test "a pore is drawn beyond the seam too" {
  pores = [Spot { column: 0, row: 1 }, Spot { column: 35, row: 2 }]
  var frame = Frame.new((80, rows))
  draw(edit frame, 0, Shell.new(_ => 4, pores))
  lines = frame.text().lines().map(line => copy line)
  expect lines[1].starts_with("  :┊@: :") and lines[1].ends_with(" : :┊@:")
  expect lines[2].starts_with(" @:┊ : :") and lines[2].ends_with(" :@:┊ :")
}
