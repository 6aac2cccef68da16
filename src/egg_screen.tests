import ./egg { Egg }
import ./maps
import ./players { Habits, duck, goose, hen }

// The tests expect these to reach each rule's boundary. If the forces change, others may be needed.
const eggs = [0, 1, 2, 3]

fn screen(game: Game) -> Text {
  var frame = Frame.new((80, 24))
  draw(edit frame, game, Shelf.new(), is_read_only: false)
  frame.text()
}

// Returns the game as it was before each peck and push of a player who cuts a whole ring.
fn moments(egg: Egg, opens_holes: Bool = true) -> List<Game> {
  players.moves(Game.new(egg), Habits { breaks_bridges: false, opens_holes })
    .filter(move => move.action is :peck | :push)
    .map(move => move.game)
}

test "the map shows each cell as it is, and marks the bridges once 18 or fewer are left" {
  set_time_limit(120s)
  var counts = Set<Int>()
  for game in eggs.flat_map(seed => moments(hen(seed))) {
    bridges = Set.of(game.weakest.spots.filter(spot => game.shell.at(spot).uncut > 0))
    counts.add(bridges.size)
    for spot, drawn in maps.cells(screen(game), map_top) {
      cell = game.shell.at(spot)
      if spot == game.beak {
        expect drawn == "><"
      } else if bridges.size <= 18 and bridges.has(spot) {
        expect drawn == "={cell.uncut}"
      } else {
        expect (drawn == "()") == cell.has_hole
        expect drawn.char_list().all(half => "─│\u{2571}\u{2572}╶╴<>".contains("{half}"))
          == (cell.uncut == 0 and not cell.has_hole)
        expect not drawn.starts_with("=")
      }
    }
  }

  expect counts.has(0) and counts.has(18) and counts.has(19)
}

test "a pore can be seen without color, whether it's whole, cracked or a bridge" {
  set_time_limit(120s)
  var states = Set<Text>()
  for game in moments(goose(4), opens_holes: false) + moments(goose(4)) {
    bridges = game.weakest.bridges(game.shell)
    for spot, drawn in maps.cells(screen(game), map_top) {
      (cell, is_pore) = (game.shell.at(spot), game.shell.pores.has(spot))
      if spot == game.beak { continue }
      expect (drawn.starts_with("@") or drawn == "()") == is_pore
      expect (drawn == "()") == cell.has_hole
      if not is_pore or cell.has_hole { continue }

      is_bridge = bridges.size <= 18 and bridges.has(spot)
      expect (drawn == "@{cell.uncut}") == is_bridge
      expect "─│\u{2571}\u{2572}╴<".contains(drawn[1..]) == cell.is_cracked()
      states.add(if is_bridge { "bridge" } else if cell.is_cracked() { "cracked" } else { "whole" })
    }
  }

  expect states.size == 3
}

test "the gauges follow a pore from whole to open" {
  var game = Game.new(goose(1))
  pore = game.shell.pores[0]
  while players.toward(game.beak, pore) is some(move) { game.act(move) }
  while game.chick.force(:peck) < 16 { game.tick() }
  expect screen(game).contains("peck 16, on pore {game.shell.at(pore).thickness}\n")

  game.act(:peck)
  expect screen(game).contains(", cracked pore\n") and screen(game).contains(", no fresh air\n")
  expect screen(game).contains("This pore is cracked.")
  game.act(:peck)
  expect screen(game).contains(", on a hole\n") and screen(game).contains(", fresh air\n")
}

test "a push on the green goes as the screen said that it would" {
  set_time_limit(120s)
  var ties = 0
  for game in eggs.flat_map(seed => moments(hen(seed))) {
    if game.chick.pulse() < 100 { continue }
    var pushed = copy game
    pushed.act(:push)
    expect screen(game).contains("The cap is loose") == (pushed.stage is :hatched)
    if pushed.news is some(:cap_held(force, hold)) {
      expect screen(game).contains("hold {hold}, best push {force}\n")
      if screen(game).contains("Nearly there") { expect hold < 24 }
      if force == hold { ties += 1 }
    }
  }

  expect ties > 0
}

test "the gauges show the peck as it is now, and the push as it would be on the green" {
  var game = Game.new(hen(1))
  fresh = screen(game)
  expect fresh.contains("peck 4, on shell 5\n")
  expect fresh.contains("Strength {"█".repeat(24)}  100%\n")
  expect fresh.contains("hold 99, best push 24\n")

  while game.chick.pulse() < 100 { game.tick() }
  game.act(:push)
  while game.chick.phase != 11 { game.tick() }
  tired = screen(game)
  expect tired.contains("peck 6, on shell 5\n")
  expect tired.contains("Strength {"█".repeat(14)}{"░".repeat(10)}  55%\n")
  expect tired.contains("Breath   {"█".repeat(18)}{"░".repeat(6)}  72%, no fresh air\n")
  expect tired.contains("hold 99, best push 14\n")
  expect tired.contains("The cap holds: a push of 24 against bridges of 99.")
}

test "the gauges show no force for an effort that the chick can't make" {
  var game = Game.new(hen(1))
  while game.chick.pulse() < 100 { game.tick() }
  for _ in 0..3 { game.act(:peck) }
  expect screen(game).contains("peck 7,") and screen(game).contains("best push 0\n")

  game.act(:peck)
  game.act(:left)
  expect screen(game).contains("peck 0,")
}

test "the beak is green just while a peck is hardest, and the pulse's pointer keeps step" {
  var game = Game.new(hen(1))
  for phase in 0..24 {
    var frame = Frame.new((80, 24))
    draw(edit frame, game, Shelf.new(), is_read_only: false)
    runs = frame.runs()
    beak = runs[map_top + 4].first_where(run => run.text == "><") else panic("there's no beak")
    expect (beak.style.background == ink(paint.leaf).color) == (game.chick.force(:peck) == 16)
    expect frame.text().lines()[11] == "{" ".repeat(bar_left + phase)}▼"
    game.tick()
  }
}

test "a push that would fail is held back just while the beak isn't green" {
  var game = Game.new(Egg { kind: each(Kind.all), seed: 1 })
  for _ in 0..24 {
    is_green = screen(game).contains("▼▼")
    var pushed = copy game
    pushed.act(:push)
    expect screen(pushed).contains(if is_green { "The cap holds" } else { "Held back" })
    expect (pushed.chick.strength, pushed.chick.breath)
      == if is_green { (550, 800) } else { (1000, 1000) }
    game.tick()
  }
}

test "a peck's report counts only the cells that it cracked" {
  var game = Game.new(hen(1))
  while game.chick.pulse() < 100 { game.tick() }
  game.act(:peck)
  for _ in 0..8 { game.act(:left) }
  before = game.shell
  game.act(:peck)
  cracked =
    grid.all_spots.count(spot => before.at(spot).uncut > 0 and game.shell.at(spot).uncut == 0)
  expect screen(game).contains("The crack runs {cracked} cells.")

  game.act(:peck)
  expect screen(game).contains("A tired chick pecks feebly.")
}

test "the opening advice gives the kind's trick, and the legend has what's in its shell" {
  (kind, trick, legend) = each(
    (Kind.hen, "middle row", "thin    . :.:::## thick   ── crack   () air hole"),
    (:duck, "pale vein", "   pale vein   ## thick   ── crack   () air hole"),
    (:goose, "pore for air", "thin  :.:::## thick   ── crack   @ pore   () opened"),
  )

  lines = screen(Game.new(Egg { kind, seed: 1 })).lines().map(line => copy line)
  expect lines[20].trim().starts_with("Cut a ring") and lines[20].contains(trick)
  expect lines[20].ends_with("Peck when the beak turns green.")
  expect lines[22] == "    {legend}   =3 bridge   >< beak"
}

test "a goose that's short of breath is sent to a pore, and another chick to any crack" {
  kind = each(Kind.all)
  var game = Game.new(Egg { kind, seed: 1 })
  game.act(:up)
  for start in ["Short of breath!", "Zzz"] {
    while not advice.choose(game).0.starts_with(start) { game.tick() }
    expect advice.choose(game).0.contains(if kind is :goose { "pore" } else { "hole" })
  }
}

test "a duck is told when it's off the vein" {
  var game = Game.new(duck(1)), rows_on_vein = 0
  for _ in 0..4 { game.act(:up) }
  for _ in 0..grid.rows {
    is_pale = game.shell.at(game.beak).thickness == 2
    expect screen(game).contains(if is_pale { "on vein 2\n" } else { "on shell 7\n" })
    expect screen(game).contains("only in the pale vein") != is_pale
    if is_pale { rows_on_vein += 1 }
    game.act(:down)
  }

  expect rows_on_vein == 1
}

test "the bridges' bar starts about full, and has room to show the first cuts, in every kind" {
  kind = each(Kind.all)
  mean_hold = List.filled_by(10, seed => Game.new(Egg { kind, seed }).weakest.hold).sum() / 10
  expect (mean_hold - full_hold(kind)).abs() <= full_hold(kind) / 10
}

test air_quality {
  0 => "no fresh air"
  4 => "a little air"
  5 => "fresh air"
}
