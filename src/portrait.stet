// Draws an egg from outside, in pixels that are half a character tall.
import math { tau }
import extra/tui { Frame }
import ./grid { Column, Row, Spot, columns }
import ./paint { Rgb, ink, rgb }
import ./shell { Shell }

// How many pixels the egg reaches on each side of its middle, from top to bottom.
const egg_height = 16
const radii: [Int; egg_height] = [1, 3, 4, 4, 5, 5, 6, 6, 6, 6, 6, 6, 5, 5, 4, 2]
const middle = 6

// The egg's pixel row that shows the map's top row.
const map_top = 3

// How far the cap can be raised.
pub const max_lift = 6

pub const width = 2 * middle + 1
const height = egg_height + max_lift

const tints = [
  rgb(244, 232, 210),
  rgb(176, 218, 214),
  rgb(214, 160, 112),
  rgb(196, 204, 150),
  rgb(240, 198, 186),
]

const crack_color = rgb(70, 44, 36)

// The egg stands at the bottom. The rows above it have negative numbers.
type Picture { pixels: [[Rgb?; width]; height] = [[none; width]; height] }

fn Picture.set(edit self, x: Int, y: Int, color: Rgb) { @pixels[y + max_lift][middle + x] = color }

fn Picture.draw(self, edit frame: Frame, left: Int, bottom: Int) {
  for line in 0..height / 2 {
    for x in 0..width {
      (text, style) = match (@pixels[2 * line][x], @pixels[2 * line + 1][x]) {
        (none, none) => continue
        (none, some(lower)) => ("▄", ink(lower))
        (some(upper), none) => ("▀", ink(upper))
        (some(upper), some(lower)) => (if upper == lower { "█" } else { "▀" }, ink(upper, lower))
      }

      frame.put(left + x, bottom + 1 - height / 2 + line, text, style)
    }
  }
}

// Returns the map's column that's seen at this pixel.
fn column_at(facing: Column, x: Int, y: Int) -> Column {
  angle = (F64(x) / (F64(radii[y]) + 0.5)).asin()
  grid.wrap(facing + (angle / tau * F64(columns)).round().to_int_clamped(-columns, columns))
}

fn tint(seed: Int) -> Rgb { tints[seed.floor_mod(tints.size)] }

// The light comes from the upper left.
fn surface(shell: Shell, seed: Int, column: Column, x: Int, y: Int) -> Rgb {
  color = if Row.of(y - map_top) is some(row) and shell.at(Spot { column, row }).is_cracked() {
    crack_color
  } else {
    tint(seed)
  }

  color.toward(paint.night, min(((x + 2).pow(2) + (y - 5).pow(2)) / 3, 50))
}

// Draws the side of the egg where the beak is, so the egg seems to turn with the chick.
pub fn draw_egg(edit frame: Frame, left: Int, bottom: Int, shell: Shell, seed: Int, beak: Spot) {
  var picture = Picture {}
  for y, radius in radii {
    for x in -radius..=radius {
      picture.set(x, y, surface(shell, seed, column_at(beak.column, x, y), x, y))
    }
  }

  if shell.at(beak).is_cracked() { picture.set(0, map_top + beak.row, paint.orange) }
  picture.draw(edit frame, left, bottom)
}
