import system
import ./egg { Kind }
import ./file_problem { FileProblem }
import ./game { Game }
import ./grid { Spot }
import ./maps
import ./players { Habits, goose, hen }
import ./shelf { Shelf }

fn screen(hatchlings: [Hatchling], selected: Int) -> Text {
  var app = players.app_in(hen(0), hatchlings), frame = Frame.new((80, 24))
  app.select(selected)
  draw(edit frame, app)
  frame.text()
}

// Eggs 10 and 77 end with a bridge that's above another cell of the ring, and so isn't on the rim.
test "an xx marks each bridge that the push snapped, and nothing else" {
  (seed, breaks_bridges) = each((1, true), (10, true), (77, true), (1, false))
  var game = Game.new(hen(seed))
  players.play(edit game, Habits { breaks_bridges })

  cells = maps.cells(screen([Hatchling.of(game, Moment.epoch())], 0), map_top)
  marked = cells.keys().filter(spot => cells[spot] == "xx")
  expect marked.all(spot => game.weakest.spots.has(spot) and game.shell.at(spot).uncut > 0)
  expect marked.sum(spot => game.shell.at(spot).uncut) == game.weakest.hold
  expect marked.is_empty() != breaks_bridges
  expect cells.all((spot, drawn) => drawn == "xx" or drawn == shell_map.glyph(game.shell, spot))
}

test "a goose's unrolled shell shows its pores, whether they were opened, snapped or left" {
  set_time_limit(120s)
  var marks = Set<Text>()
  for opens_holes in [true, false] {
    var game = Game.new(goose(4))
    pores = game.shell.pores
    players.play(edit game, Habits { opens_holes })
    bridges = game.weakest.bridges(game.shell)
    for spot, drawn in maps.cells(screen([Hatchling.of(game, Moment.epoch())], 0), map_top) {
      expect (drawn.starts_with("@") or drawn == "()") == pores.has(spot)
      expect drawn.ends_with("x") == bridges.has(spot)
      marks.add(drawn)
    }
  }

  expect marks.has("()") and marks.has("@x")
}

test "every chick can be seen, with its own egg, time and shell" {
  hatchlings = List.filled_by(each(1, 5, 6, 22), position => {
    var hatchling = Hatchling { ..players.hatchling(1s * (30 + position)), seed: 700 + position }
    hole = Spot { column: position, row: 8 }
    _ = hatchling.shell.cut(hole, 4)
    hatchling.shell.open_hole(hole)
    hatchling
  })

  for position in 0..hatchlings.size {
    text = screen(hatchlings, position)
    plank = text.lines()[plank_row]
    expect text.contains("{name(position)} hatched in 0:{30 + position}.00")
    expect text.contains("chick {position + 1} of {hatchlings.size}")
    expect text.contains("Hen egg {700 + position},")
    expect maps.cells(text, map_top)[Spot { column: position, row: 8 }] == "()"
    expect plank.contains("{name(position)} 0:{30 + position}.00")
    expect plank.count(":") == min(hatchlings.size, 5)
    expect plank.contains("<") != plank.contains("0:30.00")
    expect plank.contains(">") != plank.contains("0:{29 + hatchlings.size}.00")
  }
}

test "the names begin again after the 20th chick" {
  hatchlings = List.filled_by(21, seed => { Hatchling { ..players.hatchling(9s), seed } })
  for (position, expected) in [(0, "Pip"), (19, "Ziggy"), (20, "Pip")] {
    expect screen(hatchlings, position).trim().starts_with("{expected} hatched in")
  }
}

test "only the earliest of the quickest chicks has the star" {
  times = [30s, 20s, 20s, 25s]
  hatchlings = List.filled_by(4, seed => { Hatchling { ..players.hatchling(times[seed]), seed } })
  text = screen(hatchlings, 3)
  expect text.contains("Dot 0:20.00*") and text.count("*") == 1
  expect text.contains("Bean hatched in 0:25.00, 0:05.00 off the record")
}

test "each kind has its own star, and a chick is only ever off its own kind's record" {
  chicks: [(Duration, Kind)] = [(30s, :hen), (50s, :goose), (9s, :duck), (41s, :goose), (31s, :hen)]
  hatchlings = chicks.map(((time, kind)) => players.hatchling(time, kind))
  (selected, heading) = each(
    (0, "0:30.00, the best time!"),
    (1, "0:50.00, 0:09.00 off the record"),
    (2, "0:09.00, the best time!"),
    (3, "0:41.00, the best time!"),
    (4, "0:31.00, 0:01.00 off the record"),
  )

  text = screen(hatchlings, selected)
  expect text.contains(heading) and text.count("*") == 3
  expect ["Pip 0:30.00*", "Hazel 0:09.00*", "Bean 0:41.00*"].all(label => text.contains(label))
}

test "the shelf names the chick's kind, its medal and the limit for the next" {
  (kind, time, caption) = each(
    (Kind.hen, 15600ms, "Hen egg 0, gold"),
    (Kind.hen, 18s, "Hen egg 0, silver (gold is under 18 s)"),
    (Kind.duck, 25s, "Duck egg 0, bronze (silver is under 25 s)"),
    (Kind.duck, 35s, "Duck egg 0, no medal (bronze is under 35 s)"),
    (Kind.goose, 59950ms, "Goose egg 0, bronze (silver is under 45 s)"),
    (Kind.goose, 60s, "Goose egg 0, no medal (bronze is under 60 s)"),
  )

  text = screen([players.hatchling(time, kind)], 0)
  expect text.lines()[map_top - 1].trim_suffix("xx snapped").trim() == caption
}

test "each place on the plank has the picture of its own chick's shell" {
  hatchlings = List.filled_by(5, row => {
    Hatchling { ..players.hatchling(9s), rim: [2 * row; grid.columns] }
  })

  text = screen(hatchlings, 0)
  for slot in 1..5 {
    var alone = Frame.new((portrait.width, plank_row))
    portrait.draw_broken(edit alone, 0, plank_row - 1, hatchlings[slot], resting_lift, false)
    for row, line in alone.text().lines() {
      if line.is_empty() { continue }
      shown = text.lines()[row].char_list()
      expect shown[slots_left + slot * slot_width..].first_items(line.char_count())
        == line.char_list()
    }
  }
}

test "every reason for a failed save fits on the screen, above the warning about quitting" {
  var app = App.new(hen(1), Shelf.new(), is_read_only: true)
  players.hatch_in(edit app)
  problems = system.FsError.all.map(reason => FileProblem.io_error(reason))
  for problem in problems + [:damaged] {
    var frame = Frame.new((80, 24))
    app.mark_save_failed(problem)
    app.set_quit_warning(:shown)
    draw(edit frame, app)
    expect frame.text().lines()[1..3].map(line => line.trim()).join("\n")
      == "Not saved yet: {problem}\nPress q again to quit without saving."
  }
}
