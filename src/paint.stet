// Colors and text that the screens share.
import extra/tui { Frame, Style }

pub data Rgb { red: u8, green: u8, blue: u8 }

pub fn rgb(red: u8, green: u8, blue: u8) -> Rgb { Rgb { red, green, blue } }

pub const night = rgb(24, 19, 22)
pub const cream = rgb(240, 228, 205)
pub const muted = rgb(150, 135, 125)
pub const shadow = rgb(66, 56, 56)
pub const yolk = rgb(255, 212, 64)
pub const orange = rgb(245, 130, 40)
pub const sky = rgb(110, 200, 255)
pub const leaf = rgb(120, 230, 110)
pub const alarm = rgb(240, 80, 80)

pub type Percent = Int where 0 <= it <= 100

pub fn Rgb.toward(self, other: Rgb, share: Percent) -> Rgb {
  rgb(mix(@red, other.red, share), mix(@green, other.green, share), mix(@blue, other.blue, share))
}

fn mix(from: Int, to: Int, share: Percent) -> u8 { u8((from * (100 - share) + to * share) / 100) }

fn Rgb.color(self) -> tui.Color { :rgb(@red, @green, @blue) }

pub fn ink(color: Rgb, on: Rgb = night, bold: Bool = false) -> Style {
  Style { color: color.color(), background: on.color(), bold }
}

pub fn clear(edit frame: Frame) {
  for row in 0..frame.rows { frame.put(0, row, " ".repeat(frame.columns), ink(cream)) }
}

// Writes pairs of a key and what it does.
pub fn put_keys(edit frame: Frame, column: Int, row: Int, keys: [(Str, Str)], gap: Size = 3) {
  frame.put(column, row, "", ink(cream))
  for (key, meaning) in keys {
    frame.append(key, ink(cream, bold: true))
    frame.append(" {meaning}{" ".repeat(gap)}", ink(muted))
  }
}

pub fn stopwatch(time: Duration) -> Text {
  hundredths = time.ms() / 10
  "{hundredths / 6000}:{(hundredths / 100 % 60).zero_pad(2)}.{(hundredths % 100).zero_pad(2)}"
}

expect stopwatch(0s) == "0:00.00"
expect stopwatch(61050ms) == "1:01.05"
expect rgb(0, 100, 255).toward(rgb(100, 0, 255), 25) == rgb(25, 75, 255)
