// A chick that has hatched, with its broken shell.
import ./egg { Egg, Kind }
import ./game { Game }
import ./grid { Row, columns }
import ./shell { Shell }

// `rim` has the row at which the cap came away in each column. `hatched_at` tells two chicks apart
// if they played the same egg in the same way. A file from before there were kinds has only hens.
pub data Hatchling {
  kind: Kind = :hen,
  seed: Int,
  time: Duration,
  hatched_at: Moment,
  shell: Shell,
  rim: [Row; columns],
} where time >= 0s, (kind == :goose) != shell.pores.is_empty()

pub fn Hatchling.egg(self) -> Egg { Egg { kind: @kind, seed: @seed } }

pub spec fn Hatchling.is_out_of(self, egg: Egg) -> Bool { @kind == egg.kind and @seed == egg.seed }

pub spec fn Hatchling.is_from(self, game: Game) -> Bool {
  @is_out_of(game.egg) and @time == game.time and @shell == game.shell
}

pub fn Hatchling.of(game: Game, now: Moment) -> Hatchling {
  require game.stage is :hatched

  claim result.is_from(game) and result.hatched_at == now
  claim every spot in game.weakest.spots { spot.row <= result.rim[spot.column] }

  // Where the ring doubles back, the break follows its lowest part.
  var rim: [Row; columns] = [0; columns]
  for spot in game.weakest.spots { rim[spot.column] = max(rim[spot.column], spot.row) }
  Egg { kind, seed } = game.egg
  Hatchling { kind, seed, time: game.time, hatched_at: now, shell: game.shell, rim }
}
