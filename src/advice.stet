// The line of advice under the gauges.
import ./chick
import ./egg { Kind }
import ./game { Game, Peck, gives_way }
import ./laying
import ./paint { Rgb, alarm, cream, leaf, orange, sky, yolk }

const news_time = 1500ms
pub const low_breath = 350
const low_strength = 400

const loose_cap_advice = "The cap is loose. Push on the green with Enter!"

table opening_advice(kind: Kind) -> Str {
  :hen   => "Cut a ring along the middle row."
  :duck  => "Cut a ring along the pale vein."
  :goose => "Cut a ring, and open each @ pore for air."
}

table breath_advice(kind: Kind) -> Str {
  :hen or :duck => "Peck on a crack to open an air hole."
  :goose        => "Crack an @ pore, and peck it open."
}

table dozing_advice(kind: Kind) -> Str {
  :hen or :duck => "Air holes keep a chick awake."
  :goose        => "Open pores keep a chick awake."
}

pub type Advice = (Text, Rgb)

// There's room for one line, so the most pressing comes first, here and within each group.
pub fn choose(game: Game) -> Advice {
  on_stage(game) else on_setback(game) else on_pacing(game) else on_cutting(game) else ("", cream)
}

// The chick has yet to begin, can do nothing, or can finish.
fn on_stage(game: Game) -> Advice? {
  if game.stage is :waiting {
    ("{opening_advice(game.egg.kind)} Peck when the beak turns green.", cream)
  } else if game.chick.is_dozing() {
    ("Zzz... out of breath. {dozing_advice(game.egg.kind)}", alarm)
  } else if is_cap_loose(game) {
    (loose_cap_advice, leaf)
  } else {
    none
  }
}

// The latest effort came to nothing.
fn on_setback(game: Game) -> Advice? {
  match try game.recent_news(news_time) {
    :too_tired(effort) if not game.chick.can(effort) =>
      ("Too tired to {effort.name}. Strength returns on each beat.", orange)
    :cap_held(force, hold) =>
      ("The cap holds: a push of {force} against bridges of {hold}.", orange)
    :held_back => ("Held back. Push when the beak is green.", orange)
    :too_tired(_) | :pecked(_) => none
  }
}

fn on_pacing(game: Game) -> Advice? {
  if game.chick.breath < low_breath and game.air() <= chick.breath_per_tick {
    ("Short of breath! {breath_advice(game.egg.kind)}", alarm)
  } else if game.yields_to(chick.Effort.push.max_force) {
    ("Nearly there. Rest for a big push, or cut a bridge.", yolk)
  } else if game.chick.strength < low_strength {
    ("A tired chick pecks feebly. Rest for a beat or two.", orange)
  } else {
    none
  }
}

fn on_cutting(game: Game) -> Advice? {
  (kind, cell) = (game.egg.kind, game.shell.at(game.beak))
  if game.shell.has_closed_pore(game.beak) and cell.is_cracked() {
    ("This pore is cracked. A firm peck will open it.", sky)
  } else if game.recent_news(news_time) is some(:pecked(peck)) {
    (describe(peck), cream)
  } else if laying.has_vein(kind) and not laying.is_vein(kind, cell) {
    ("Cracks run far only in the pale vein.", cream)
  } else {
    none
  }
}

fn describe(peck: Peck) -> Text {
  timing = if chick.is_green(peck.pulse) {
    "On the beat!"
  } else if peck.pulse >= 75 {
    "Close."
  } else {
    "Off the beat."
  }

  if peck.opened_hole { return "{timing} Fresh air rushes in." }
  if peck.cracked.is_empty() { return "{timing} Nothing cracks." }
  "{timing} The crack runs {peck.cracked.size.with_noun("cell", "cells")}."
}

pub fn is_cap_loose(game: Game) -> Bool {
  claim result == (game.chick.can(:push) and gives_way(game.shell, game.chick.peak_force(:push)))

  game.chick.can(:push) and game.yields_to(game.chick.peak_force(:push))
}

// Nothing calls this. It's here to prove that, on the green, the screen says that the cap is loose
// exactly when a push would take it off.
pub fn advice_to_push_is_right(take game: Game) -> Bool {
  require game.stage is :hatching and game.chick.pulse() == 100

  claim result

  says_loose = choose(game).0 == loose_cap_advice
  game.act(:push)
  says_loose == (game.stage is :hatched)
}
