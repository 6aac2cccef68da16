// A Session runs the view with no terminal.
import ./egg { Kind }
import ./grid { Spot }
import ./hatchling { Hatchling }
import ./players { Habits, duck, hen }

type Player { session: ui.Session = ui.Session.new((80, 24)), app: App = players.app_in(hen(1)) }

fn player_in(egg: Egg, hatchlings: [Hatchling] = []) -> Player {
  Player { app: players.app_in(egg, hatchlings) }
}

// Its shelf has hens with these times, from eggs 0, 1 and so on.
fn player_with(times: [Duration]) -> Player {
  player_in(
    hen(1),
    List.filled_by(times.size, seed => { Hatchling { ..players.hatchling(times[seed]), seed } }),
  )
}

fn fail_to_save(edit app: App) {
  if app.saving.has_unsaved() { app.mark_save_failed(:io_error(:full)) }
}

// Types the keys, and returns the text on the screen.
fn Player.press(edit self, keys: Str) -> Text {
  @session.send_keys(keys)
  @session
    .render((edit provider) => with ui.View = edit provider {
      show(edit @app, (edit current) => fail_to_save(edit current))
    })
    .text()
}

fn Player.wait(edit self, ticks: Int) -> Text {
  for _ in 0..ticks {
    _ = @press("")
    @session.advance(game.tick_time)
  }

  @press("")
}

fn Player.make(edit self, move: players.Move) {
  _ = @wait(move.ticks_before)
  _ = @press(players.key_for(move.action))
}

fn Player.hatch(edit self) -> Text {
  for move in players.moves(@app.game) { @make(move) }
  @wait(15)
}

test "the arrows and hjkl move the beak" {
  var player = Player {}
  _ = player.press("\x1b[C\x1b[C\x1b[D\x1b[A\x1b[A\x1b[B")
  expect player.app.game.beak == Spot { column: 19, row: 3 }
  _ = player.press("hhljjk")
  expect player.app.game.beak == Spot { column: 18, row: 4 }
}

test "the screen says how a peck or a push went" {
  var player = Player {}
  expect player.wait(16).contains("Peck when the beak turns green")
  expect player.press(" ").contains("On the beat! The crack runs")
  expect player.press(" ").contains("Fresh air rushes in")
  expect player.press("\r").contains("The cap holds: a push of 15")
  expect player.press("p").contains("Too tired to push")
}

// The green is ticks 16 to 19.
test "a peck's report and its crack go by how near the green it was" {
  (ticks, report, hold) = each(
    (12, "Off the beat. The crack runs 1 cell.", 91),
    (13, "Close. The crack runs 2 cells.", 89),
    (16, "On the beat! The crack runs 3 cells.", 86),
    (19, "On the beat! The crack runs 3 cells.", 86),
    (20, "Close. The crack runs 2 cells.", 88),
    (21, "Off the beat. The crack runs 1 cell.", 92),
  )

  var player = Player {}
  _ = player.wait(ticks)
  screen = player.press(" ")
  expect screen.contains(report) and screen.contains("hold {hold},")
}

test "a chick with no strength can't peck or turn, but can still aim" {
  var player = Player {}
  expect player.press("     ").contains("Strength {"░".repeat(24)}  0%\n")
  expect player.press(" ").contains("Too tired to peck. Strength returns on each beat.")
  expect player.press("\x1b[C").contains("Too tired to turn. Strength returns on each beat.")
  expect player.app.game.beak == Spot { column: 18, row: 4 }
  _ = player.press("\x1b[A")
  expect player.app.game.beak == Spot { column: 18, row: 3 }
}

const held_back_advice = "Held back. Push when the beak is green."

test "a push in the trough is held back, and starts the clock as aiming does" {
  (kind, hold) = each((Kind.hen, 99), (:duck, 72), (:goose, 182))
  var player = player_in(Egg { kind, seed: 1 }), aimer = player_in(Egg { kind, seed: 1 })
  _ = aimer.press("\x1b[A")
  screen = player.press(each("\r", "p"))
  expect screen.contains("Strength {"█".repeat(24)}  100%\n") and screen.contains("hold {hold},")
  expect screen.contains(held_back_advice)

  expect player.wait(29).contains(held_back_advice)
  later = player.wait(1)
  expect later.contains("Time 0:01.50") and not later.contains("Held back")
  _ = aimer.wait(30)
  expect player.app.game.chick == aimer.app.game.chick and player.app.game.chick.breath == 880
  expect player.app.game.shell == aimer.app.game.shell
}

test "a push on the green's first or last tick is made, and costs its strength" {
  var player = Player {}
  _ = player.wait(each(16, 19))
  screen = player.press("\r")
  expect screen.contains("The cap holds: a push of 24 against bridges of 99.")
  expect screen.contains("  55%\n") and player.app.game.chick.strength == 550
}

test "a push one tick before or after the green is held back, and isn't remembered" {
  var player = Player {}
  _ = player.wait(each(15, 20))
  expect player.press("\r").contains(held_back_advice)
  for _ in 0..24 {
    expect player.wait(1).contains(held_back_advice) and player.app.game.chick.strength == 1000
  }
}

test "a loose cap waits for a push on the green, if the one in the trough was held back" {
  set_time_limit(120s)
  var player = Player {}
  for move in players.moves(player.app.game, Habits { breaks_bridges: false }) {
    if move.game.weakest.hold > 15 { player.make(move) }
  }

  while player.app.game.chick.strength < 1000 or player.app.game.chick.breath < 1000 {
    _ = player.wait(1)
  }

  while player.app.game.chick.phase != 0 { _ = player.wait(1) }
  screen = player.press("\r")
  expect screen.contains("hold 15,") and screen.contains("Strength {"█".repeat(24)}  100%\n")
  expect screen.contains("The cap is loose. Push on the green with Enter!")

  _ = player.wait(24 + 16)
  expect player.app.game.stage is :hatching
  expect player.press("\r").contains("hatched in")
}

test "a chick that's too tired or dozing is told that, and loses nothing by a push in the trough" {
  (keys, ticks, strength, advice) = each(
    ("   ", 0, 400, "Too tired to push. Strength returns on each beat."),
    ("k", 11 * 24, 1000, "Zzz... out of breath."),
  )

  var player = Player {}
  _ = player.press(keys)
  _ = player.wait(ticks)
  before = player.app.game
  expect before.chick.strength == strength and before.chick.phase == 0
  expect player.press("\r").contains(advice)
  expect player.app.game.chick == before.chick and player.app.game.shell == before.shell
}

test "a peck in the trough isn't held back" {
  var player = Player {}
  screen = player.press(" ")
  expect screen.contains("  80%\n") and player.app.game.chick.strength == 800
  expect screen.contains("hold 97,") and screen.contains("Off the beat. Nothing cracks.")
}

test "ten pushes that are held back change neither a chick's time nor its shell" {
  set_time_limit(120s)
  var steady = player_in(duck(3)), hasty = player_in(duck(3)), pecks = 0, slips = 0
  for move in players.moves(steady.app.game) {
    steady.make(move)
    for _ in 0..move.ticks_before {
      if pecks == 1 and slips < 10 and hasty.app.game.chick.pulse() < 100 {
        expect hasty.press("\r").contains(held_back_advice)
        slips += 1
      }

      _ = hasty.wait(1)
    }

    _ = hasty.press(players.key_for(move.action))
    if move.action is :peck { pecks += 1 }
  }

  expect slips == 10
  (first, second) = (steady.app.shelf.hatchlings[0], hasty.app.shelf.hatchlings[0])
  expect second.time == first.time and second.shell == first.shell
}

test "the pointer above the beak fills in on the crest, for players who can't see its color" {
  var player = Player {}
  expect player.wait(15).contains("▽▽")
  expect player.wait(1).contains("▼▼")
  expect player.wait(4).contains("▽▽")
}

test "the screen warns of stale air before the chick dozes" {
  var player = Player {}
  _ = player.press("k")
  expect player.wait(200).contains("Short of breath!")
  expect player.wait(60).contains("Zzz")
}

test "the clock stops while the terminal is too small" {
  var player = Player {}
  _ = player.press("k")
  expect player.wait(20).contains("Time 0:01.00")
  player.session.resize((79, 24))
  expect player.wait(20).contains("Paused")
  player.session.resize((120, 40))
  expect player.wait(20).contains("Time 0:02.00")
}

fn Player.let_pass(edit self, time: Duration) {
  @session.advance(time)
  _ = @press("")
}

test "the time between two pauses counts, however short it is" {
  var player = Player {}
  _ = player.press("k")
  for _ in 0..100 {
    player.let_pass(20ms)
    _ = player.press("s")
    player.let_pass(20ms)
    _ = player.press("s")
  }

  expect player.press("").contains("Time 0:02.00")
}

type Interruption = key | shelf | small_terminal
type Spell = Duration where 0s <= it <= 500ms
type Spells = List<(Spell, Interruption)> where it.size <= 12

test "the clock shows the time in the egg, to the last whole tick" (spells: Spells) {
  set_time_limit(120s)
  var player = Player {}, in_egg = 0s
  _ = player.press("k")
  for (spell, interruption) in spells {
    player.session.advance(spell)
    in_egg += spell
    match interruption {
      :key => _ = player.press("j")
      :shelf => {
        _ = player.press("s")
        player.session.advance(1234ms)
        _ = player.press("s")
      }
      :small_terminal => {
        player.session.resize((80, 23))
        _ = player.press("")
        player.session.resize((80, 24))
        player.let_pass(1234ms)
      }
    }

    expect player.app.game.time == in_egg.round_down(50ms)
  }
}

// The moves take turns, so some are made and some are beyond the chick. x does nothing.
test "no key gains or loses time, however quickly it follows the last" {
  set_time_limit(120s)
  keys = Action.all.map(action => players.key_for(action)) + ["x"]
  (gap, look) = (each(0s, 1ms, 30ms, 49999us, 50ms, 130ms), each(0s, 20ms))
  var player = Player {}
  _ = player.press("")
  player.let_pass(look)
  for count in 0..35 {
    _ = player.press(keys[count % keys.size])
    expect player.app.game.time + player.app.ticker.into_tick == look + gap * count
    player.session.advance(gap)
  }
}

test "a slow terminal doesn't slow the clock" {
  var player = Player {}
  _ = player.press("k")
  for _ in 0..25 { player.let_pass(120ms) }
  expect player.app.game.time == 3s
}

test "a stall is on the clock, and the chick lives through it" {
  var player = Player {}
  _ = player.press("k")
  player.let_pass(10s)
  expect player.app.game.time == 10s
  expect player.app.game.chick.phase == 8 and player.app.game.chick.breath == 200
  expect player.wait(20).contains("Time 0:11.00")
}

// An action, and the number of ticks that pass after it.
type Moves = List<(Action, u8)> where it.size <= 12

test "a game goes the same way however seldom it's drawn" (moves: Moves) {
  set_time_limit(120s)
  var player = Player {}, model = game.Game.new(hen(1))
  for (action, ticks) in moves {
    _ = player.press(players.key_for(action))
    model.act(action)
    expect player.app.game.time == model.time and player.app.game.shell == model.shell
    expect player.app.game.chick == model.chick and player.app.game.beak == model.beak

    player.session.advance(game.tick_time * ticks)
    for _ in 0..ticks { model.tick() }
  }
}

test "q goes by the size that the terminal has just become" {
  (before, after) = each(((40, 10), (80, 24)), ((80, 24), (79, 24)), ((80, 24), (80, 23)))
  var player = Player { session: ui.Session.new(before) }
  players.hatch_in(edit player.app)
  player.app.start_egg(hen(1))
  _ = player.press("")
  player.session.resize(after)
  _ = player.press("q")
  expect player.session.has_quit() == (after != (80, 24))
}

test "each screen is centered in a larger terminal" {
  (size, left, top) = each(((120, 40), 20, 8), ((81, 25), 0, 0))
  var player = player_with([5s])
  snug = player.press(each("", "s"))
  moved =
    snug.lines().map(line => if line.is_empty() { "" } else { " ".repeat(left) + line }).join("\n")
  player.session.resize(size)
  expect player.press("").trim_end() == "\n".repeat(top) + moved
}

test "a terminal that's too small shows only how to go on" {
  var player = Player { session: ui.Session.new((79, 24)) }
  expect player.press("").trim()
    == "Paused. The egg needs a terminal of 80 by 24, or press q to quit."
}

test "a screen of any size can be drawn, and q quits it" (columns: u8, rows: u8) {
  var player = Player { session: ui.Session.new((Int(columns), Int(rows))) }
  _ = player.press(" q")
  expect player.session.has_quit()
}

test "a new shell is shown beside the earlier ones, with its time" {
  var player = player_with([90s, 80s])
  screen = player.hatch()
  time = paint.stopwatch(player.app.game.time)
  expect screen.contains("Hazel hatched in {time}, the best time!")
  expect screen.contains("Pip 1:30.00    Dot 1:20.00   Hazel {time}*")
  expect player.app.lift == portrait.max_lift

  // Keys that were meant for the egg don't leave the shelf, or add the chick again.
  expect player.press(" \rs") == screen
  retry = player.press("r")
  expect retry.contains("Best hen {time}") and retry.contains("Time 0:00.00")
  expect player.app.game.egg == hen(1)
}

test "the shelf scrolls, and stops at each end" {
  var player = player_with([7s, 6s, 5s, 4s, 3s, 2s, 9s])
  latest = player.press("sll")
  expect latest.contains("0:07.00 off the record") and not latest.contains("Pip")
  earliest = player.press("hhhhhhhhh")
  expect earliest.contains("chick 1 of 7") and not earliest.contains("Mango")
}

test "r starts the selected chick's egg afresh" {
  // The chicks came from eggs 0 to 3, and the egg that's being played is 1.
  var player = player_with([5s, 6s, 7s, 8s])
  steps_back = each(0..4)
  expect player.press(" s{"h".repeat(steps_back)}").contains("Hen egg {3 - steps_back},")
  retry = player.press("r")
  expect retry.contains("Best hen 0:05.00") and retry.contains("Time 0:00.00")
  expect retry.contains("Best on this egg 0:0{8 - steps_back}.00")
  expect player.app.game.egg == hen(3 - steps_back)
  expect player.app.game.shell == game.Game.new(hen(3 - steps_back)).shell
}

test "b selects the record holder of the selected chick's kind" {
  chicks: [(Duration, Kind)] = [(9s, :hen), (7s, :duck), (5s, :hen), (7s, :duck), (60s, :goose)]
  var player = player_in(
    hen(1),
    List.filled_by(chicks.size, seed => {
      Hatchling { ..players.hatchling(chicks[seed].0, chicks[seed].1), seed }
    }),
  )

  steps_back = each(0..5)
  holder = [5, 2, 3, 2, 3][steps_back]
  expect player.press("s{"h".repeat(steps_back)}b").contains("chick {holder} of 5")
}

test "n starts a different egg each time" {
  var player = player_with([5s]), seeds = Set.of([0, 1])
  for _ in 0..3 {
    _ = player.press("sn")
    seeds.add(player.app.game.egg.seed)
  }

  expect seeds.size == 5
}

test "r retries an egg of the selected chick's kind, and n keeps to the kind last started" {
  (playing, saved) = (each(Kind.all), each(Kind.all))
  var player = player_in(Egg { kind: playing, seed: 1 }, [players.hatchling(9s, saved)])
  _ = player.press("sn")
  expect player.app.game.egg.kind == playing
  _ = player.press("sr")
  expect player.app.game.egg == Egg { kind: saved, seed: 0 }
  _ = player.press("sn")
  expect player.app.game.egg.kind == saved
}

test "1, 2 and 3 start a random hen, duck and goose egg, even from an empty shelf" {
  var player = player_with(each([], [5s])), seeds = Set.of([0, 1])
  for (key, kind) in [("3", Kind.goose), ("2", Kind.duck), ("n", Kind.duck), ("1", Kind.hen)] {
    expect player.press("s").contains("n new egg  1 hen  2 duck  3 goose")
    expect player.press(key).contains("{kind.title} egg {player.app.game.egg.seed} ")
    expect player.app.game.egg.kind == kind
    seeds.add(player.app.game.egg.seed)
  }

  expect seeds.size == 6
}

test "b does nothing on an empty shelf, and nor do b, 1, 2 and 3 in the egg" {
  var player = Player {}
  expect player.press("s") == player.press("b")

  player = player_with([5s, 6s])
  expect player.press("") == player.press(each("b", "1", "2", "3"))
  expect player.app.game.stage is :waiting and player.app.selected == 0
}

test "the arrows browse the shelf, and Escape leaves it" {
  var player = player_with([5s, 6s, 7s])
  expect player.press("s\x1b[D\x1b[D").contains("chick 1 of 3")
  expect player.press("\x1b[C").contains("chick 2 of 3")
  expect player.press("l").contains("chick 3 of 3")
  expect player.press("\x1b").contains("OUT OF THE EGG")
}

test "the chick can't move while the clock is stopped" {
  var player = Player {}
  if each(true, false) { _ = player.press("s") } else { player.session.resize((79, 24)) }
  _ = player.press(players.key_for(each(Action.all)))
  _ = player.wait(2)
  expect player.app.game.stage is :waiting and player.app.game.chick.phase == 0
}

test "the shelf pauses the game, even when it's empty" {
  var player = Player {}
  _ = player.press("k")
  _ = player.wait(20)
  expect player.press("srhl").contains("No chick has hatched yet.")
  _ = player.wait(20)
  expect player.press("s").contains("Time 0:01.00")
  expect player.press("sn").contains("Time 0:00.00")
}

test "no keys break a screen or take a shell off the shelf" (choices: List<u8>) {
  set_time_limit(1440s)
  var player = player_with([5s, 6s])
  _ = player.press("")
  for choice in choices {
    events = player.session.active_events()
    player.session.send_event(events[choice % events.size])
    _ = player.wait(1)
    expect player.app.shelf.hatchlings.size == 2
  }
}
