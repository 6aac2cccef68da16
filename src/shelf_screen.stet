// The screen that shows the broken shells side by side, and the selected one unrolled.
import extra/tui { Frame }
import ./app { App }
import ./egg { Kind }
import ./hatchling { Hatchling }
import ./medal { Medal }
import ./notices
import ./paint { cream, ink, muted }
import ./portrait
import ./ring
import ./shell_map

const slots = 5
const slot_width = 15
const slots_left = 3
const plank_row = 12
const map_top = 14

const wood = paint.rgb(104, 66, 40)
const snapped_style = ink(cream, paint.alarm)

// An empty shell's cap hovers this far above it.
const resting_lift = 3

const names: [Str] = [
  "Pip", "Dot", "Hazel", "Bean", "Olive", "Wren", "Mango", "Fig", "Poppy", "Chip", "Maple", "Tuft",
  "Sunny", "Nib", "Pearl", "Basil", "Honey", "Moss", "Clove", "Ziggy",
]

fn name(position: Size) -> Str { names[position % names.size] }

pub fn draw(edit frame: Frame, app: App) {
  frame.put(1, plank_row, " ".repeat(frame.columns - 2), ink(cream, wood))
  var keys: List<(Str, Str)> = []
  if app.selected_hatchling() is some(hatchling) {
    draw_heading(edit frame, app, hatchling)
    draw_shells(edit frame, app)
    draw_medal(edit frame, hatchling)
    draw_map(edit frame, hatchling)
    keys = [("←→", "browse"), ("b", "best"), ("r", "retry")]
  } else {
    frame.put(27, plank_row - 2, "No chick has hatched yet.", ink(muted))
  }

  notices.draw_all(edit frame, 4, 1, app.saving)

  keys += [("n", "new egg"), ("1", "hen"), ("2", "duck"), ("3", "goose")]
  if app.game.stage is not :hatched { keys.push(("s", "back")) }
  keys.push(("q", "quit"))
  paint.put_keys(edit frame, 2, 23, keys, gap: 2)
}

fn draw_heading(edit frame: Frame, app: App, hatchling: Hatchling) {
  heading = "{name(app.selected)} hatched in {paint.stopwatch(hatchling.time)}"
  frame.put(4, 0, heading, ink(paint.yolk, bold: true))
  if app.shelf.best_time(hatchling.kind) is some(best) and best < hatchling.time {
    frame.append(", {paint.stopwatch(hatchling.time - best)} off the record", ink(cream))
  } else {
    frame.append(", the best time!", ink(paint.leaf, bold: true))
  }

  position = "chick {app.selected + 1} of {app.shelf.hatchlings.size}"
  frame.put(76 - position.size, 0, position, ink(muted))
}

fn draw_medal(edit frame: Frame, hatchling: Hatchling) {
  frame.put(4, map_top - 1, "{hatchling.egg().title()}, ", ink(cream))
  earned = medal.earned(hatchling.kind, hatchling.time)
  frame.append(earned?.name else "no medal", ink(medal_color(earned), bold: true))
  if medal.next_better(earned) is some(next) {
    frame.append(
      " ({next.name} is under {medal.limit(hatchling.kind, next).seconds()} s)",
      ink(muted),
    )
  }
}

table medal_color(earned: Medal?) -> paint.Rgb {
  some(:gold)   => paint.yolk
  some(:silver) => paint.rgb(200, 210, 220)
  some(:bronze) => paint.rgb(205, 127, 50)
  none          => muted
}

fn draw_map(edit frame: Frame, hatchling: Hatchling) {
  frame.put(69, map_top - 1, "xx", snapped_style)
  frame.append(" snapped", ink(muted))
  shell_map.draw(edit frame, map_top, hatchling.shell)

  // The rim has only one of the ring's cells in each column, so it may leave out a bridge.
  for spot in ring.weakest(hatchling.shell).bridges(hatchling.shell) {
    shell_map.mark(edit frame, map_top, hatchling.shell, spot, "xx", snapped_style)
  }
}

fn draw_shells(edit frame: Frame, app: App) {
  hatchlings = app.shelf.hatchlings
  first = max(min(app.selected - slots / 2, hatchlings.size - slots), 0)

  // Finding a record holder reads the whole shelf, so it's done once for each kind that's in view.
  var holders = Map<Kind, Size?>()
  for slot, hatchling in hatchlings[first..].first_items(slots) {
    position = first + slot
    left = slots_left + slot * slot_width
    is_selected = position == app.selected
    lift = if is_selected { app.lift } else { resting_lift }
    portrait.draw_broken(edit frame, left, plank_row - 1, hatchling, lift, is_selected)

    holder = holders.get_or_insert_by(hatchling.kind, () => app.shelf.quickest(hatchling.kind))
    star = if holder == position { "*" } else { "" }
    label = "{name(position)} {paint.stopwatch(hatchling.time)}{star}"
    style = if is_selected { ink(paint.night, paint.yolk, bold: true) } else { ink(cream, wood) }
    frame.put(left + (portrait.width - label.size) / 2, plank_row, label, style)
  }

  if first > 0 { frame.put(1, plank_row, "<", ink(cream, wood)) }
  if first + slots < hatchlings.size { frame.put(78, plank_row, ">", ink(cream, wood)) }
}
