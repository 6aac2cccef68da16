// Reads the map back from a screen's text.
import ./grid { Spot, all_spots }

// The two characters that are drawn for each cell. `top` is the map's first line.
pub fn cells(screen: Str, top: Int) -> Map<Spot, Text> {
  lines = screen.lines().map(line => line.char_list())
  Map.of(all_spots, spot => {
    (line, at) = (lines[top + spot.row], 4 + 2 * spot.column)
    (spot, "{line[at]}{line[at + 1]}")
  })
}
