// Draws an egg from outside, in pixels that are half a character tall.
import math { tau }
import extra/tui { Frame }
import ./egg { Egg, Kind }
import ./grid { Column, Row, Spot, columns }
import ./hatchling { Hatchling }
import ./paint { Rgb, ink, rgb }
import ./shell { Shell }

const egg_height = 16
const middle = 6

// How many pixels the egg reaches on each side of its middle, from top to bottom. A duck's egg is
// slender, and a goose's is blunt.
table radii(kind: Kind) -> [Int; egg_height] {
  :hen   => [1, 3, 4, 4, 5, 5, 6, 6, 6, 6, 6, 6, 5, 5, 4, 2]
  :duck  => [1, 2, 3, 3, 4, 4, 5, 5, 5, 5, 5, 4, 4, 3, 3, 1]
  :goose => [3, 4, 5, 6, 6, 6, 6, 6, 6, 6, 6, 6, 6, 6, 5, 4]
}

fn egg_pixels(kind: Kind) -> List<(Int, Int)> {
  var pixels = List<(Int, Int)>()
  for y, radius in radii(kind) {
    for x in -radius..=radius { pixels.push((x, y)) }
  }

  pixels
}

// The egg's pixel row that shows the map's top row.
const map_top = 3

// How far the cap can be raised.
pub const max_lift = 6
pub type Lift = Int where 0 <= it <= max_lift

// A broken shell is shown from the side where its chick began.
const front = columns / 2

pub const width = 2 * middle + 1
const height = egg_height + max_lift

const hen_tints = [
  rgb(244, 232, 210),
  rgb(176, 218, 214),
  rgb(214, 160, 112),
  rgb(196, 204, 150),
  rgb(240, 198, 186),
]

const duck_tint = rgb(60, 140, 230)
const goose_tint = rgb(160, 130, 200)
const freckle_color = rgb(255, 255, 255)

const crack_color = rgb(70, 44, 36)

// The egg stands at the bottom. The rows above it have negative numbers.
type Picture { pixels: [[Rgb?; width]; height] = [[none; width]; height] }

fn Picture.set(edit self, x: Int, y: Int, color: Rgb) { @pixels[y + max_lift][middle + x] = color }

fn Picture.draw(self, edit frame: Frame, left: Int, bottom: Int) {
  for line in 0..height / 2 {
    for x in 0..width {
      (text, style) = match (@pixels[2 * line][x], @pixels[2 * line + 1][x]) {
        (none, none) => continue
        (none, some(lower)) => ("▄", ink(lower))
        (some(upper), none) => ("▀", ink(upper))
        (some(upper), some(lower)) => (if upper == lower { "█" } else { "▀" }, ink(upper, lower))
      }

      frame.put(left + x, bottom + 1 - height / 2 + line, text, style)
    }
  }
}

// Returns the map's column that's seen at this pixel.
fn column_at(kind: Kind, facing: Column, x: Int, y: Int) -> Column {
  angle = (F64(x) / (F64(radii(kind)[y]) + 0.5)).asin()
  grid.wrap(facing + (angle / tau * F64(columns)).round().to_int_clamped(-columns, columns))
}

fn tint(egg: Egg) -> Rgb {
  match egg.kind {
    :hen => hen_tints[egg.seed.floor_mod(hen_tints.size)]
    :duck => duck_tint
    :goose => goose_tint
  }
}

fn surface(shell: Shell, egg: Egg, column: Column, y: Int) -> Rgb {
  is_crack = Row.of(y - map_top) is some(row) and shell.at(Spot { column, row }).is_cracked()
  is_freckle = egg.kind is :goose and y % 2 == 1 and (column + y) % 4 == 0
  if is_crack { crack_color } else if is_freckle { freckle_color } else { tint(egg) }
}

// The light comes from the upper left.
fn shaded(color: Rgb, x: Int, y: Int) -> Rgb {
  color.toward(paint.night, min(((x + 2).pow(2) + (y - 5).pow(2)) / 3, 50))
}

// Draws the side of the egg where the beak is, so the egg seems to turn with the chick.
pub fn draw_egg(edit frame: Frame, left: Int, bottom: Int, shell: Shell, egg: Egg, beak: Spot) {
  var picture = Picture {}
  for (x, y) in egg_pixels(egg.kind) {
    picture.set(x, y, shaded(surface(shell, egg, column_at(egg.kind, beak.column, x, y), y), x, y))
  }

  if shell.at(beak).is_cracked() { picture.set(0, map_top + beak.row, paint.orange) }
  picture.draw(edit frame, left, bottom)
}

// The chick's head, which sits on the rim. `o` is an eye and `v` is the beak.
const head: [Str] = [
  "  #####  ",
  " ####### ",
  "##o###o##",
  "####v####",
  "####v####",
  "#########",
  "#########",
  " ####### ",
  " ####### ",
]

table down_color(kind: Kind) -> Rgb {
  :hen   => paint.yolk
  :duck  => rgb(255, 244, 170)
  :goose => rgb(170, 180, 140)
}

// Draws a shell with its cap raised by `lift` pixels, and perhaps with its chick looking out.
pub fn draw_broken(
  edit frame: Frame,
  left: Int,
  bottom: Int,
  hatchling: Hatchling,
  lift: Lift,
  has_chick: Bool,
) {
  var picture = Picture {}
  picture.add_inside(hatchling)
  picture.add_piece(hatchling, :cap, lift)
  if has_chick and lift > 0 {
    picture.add_head(hatchling.kind, map_top + hatchling.rim[front] - lift - 1)
  }

  picture.add_piece(hatchling, :cup, 0)
  picture.draw(edit frame, left, bottom)
}

// The inside of the far wall shows wherever it's taller than the near one.
fn Picture.add_inside(edit self, hatchling: Hatchling) {
  far_side = grid.wrap(front + columns / 2)
  for (x, y) in egg_pixels(hatchling.kind) {
    if y >= map_top + hatchling.rim[column_at(hatchling.kind, far_side, -x, y)] {
      @set(x, y, tint(hatchling.egg()).toward(crack_color, 65))
    }
  }
}

type Piece = cap | cup

fn Picture.add_piece(edit self, hatchling: Hatchling, piece: Piece, lift: Lift) {
  for (x, y) in egg_pixels(hatchling.kind) {
    column = column_at(hatchling.kind, front, x, y)
    edge = map_top + hatchling.rim[column]
    if (y < edge) != (piece is :cap) { continue }

    // The ring's own crack has become the cup's edge, so it isn't drawn dark.
    color = if y == edge {
      tint(hatchling.egg())
    } else {
      surface(hatchling.shell, hatchling.egg(), column, y)
    }

    @set(x, y - lift, shaded(color, x, y))
  }
}

fn Picture.add_head(edit self, kind: Kind, top: Int) {
  for down, line in head {
    for across, mark in line.bytes {
      color = match mark {
        '#' => down_color(kind)
        'o' => paint.night
        'v' => paint.orange
        else => continue
      }

      // Whatever would stick out below the egg is hidden.
      (x, y) = (across - line.size / 2, top + down)
      if y < egg_height / 2 or (y < egg_height and x.abs() <= radii(kind)[y]) { @set(x, y, color) }
    }
  }
}
