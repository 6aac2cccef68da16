// A Session runs the view with no terminal.
import ./grid { Spot }

type Player { session: ui.Session = ui.Session.new((80, 24)), game: Game = Game.new(1) }

// Types the keys, and returns the text on the screen.
fn Player.press(edit self, keys: Str) -> Text {
  @session.send_keys(keys)
  @session.render((edit provider) => with ui.View = edit provider { show(edit @game) }).text()
}

fn Player.wait(edit self, ticks: Int) -> Text {
  for _ in 0..ticks {
    _ = @press("")
    @session.advance(game.tick_time)
  }

  @press("")
}

test "the arrows and hjkl move the beak" {
  var player = Player {}
  _ = player.press("\x1b[C\x1b[C\x1b[D\x1b[A\x1b[A\x1b[B")
  expect player.game.beak == Spot { column: 19, row: 3 }
  _ = player.press("hhljjk")
  expect player.game.beak == Spot { column: 18, row: 4 }
}

test "the screen says how a peck or a push went" {
  var player = Player {}
  expect player.wait(16).contains("Peck when the beak turns green")
  expect player.press(" ").contains("On the beat! The crack runs")
  expect player.press(" ").contains("Fresh air rushes in")
  expect player.press("\r").contains("The cap holds: a push of 15")
  expect player.press("p").contains("Too tired to push")
}

test "the screen warns of stale air before the chick dozes" {
  var player = Player {}
  _ = player.press("k")
  expect player.wait(200).contains("Short of breath!")
  expect player.wait(60).contains("Zzz")
}

test "the clock stops while the terminal is too small" {
  var player = Player {}
  _ = player.press("k")
  expect player.wait(20).contains("Time 0:01.00")
  player.session.resize((79, 24))
  expect player.wait(20).contains("Paused")
  player.session.resize((120, 40))
  expect player.wait(20).contains("Time 0:02.00")
}

test "a screen of any size can be drawn, and q quits it" (columns: u8, rows: u8) {
  var player = Player { session: ui.Session.new((Int(columns), Int(rows))) }
  _ = player.press(" q")
  expect player.session.has_quit()
}
