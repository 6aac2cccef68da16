// The state of the interface, and what the player can do to it.
import ./egg { Egg }
import ./file_problem { FileProblem }
import ./game { Action, Game, tick_time }
import ./hatchling { Hatchling }
import ./portrait { Lift, max_lift }
import ./saving { QuitWarning, Saving }
import ./shelf { Shelf, adds_only, keeps, keeps_other_records }
import ./shell { has_not_healed }
import ./ticker { Ticker }

pub type App {
  pub readonly game: Game,
  pub readonly ticker: Ticker = Ticker.new(),
  // The state is copied at each event, so the shelf, which grows, is shared.
  pub readonly shelf: Frozen<Shelf>,
  // The game is paused while the shelf is shown.
  pub readonly shows_shelf: Bool = false,
  pub readonly selected: Size = 0,
  // How far the selected chick has raised its cap.
  pub readonly lift: Lift = 0,
  pub readonly saving: Saving,
}
  // Keys can't reach an egg whose chick is out, and a shell is selected if there are any.
  claim @shows_shelf or @game.stage != :hatched
  claim @selected == 0 or @selected < @shelf.hatchlings.size
  // The warning about quitting is on the shelf's screen.
  claim @saving.quit_warning() == :off or @shows_shelf
  claim every method { keeps(old @shelf, @shelf) }
  claim every method except [act] { @shelf.hatchlings == old @shelf.hatchlings }
  claim every method except [act, mark_saved] {
    @saving.has_unsaved() == (old @saving).has_unsaved()
  }
  claim every method except [mark_saved] { @saving.is_read_only == old @saving.is_read_only }
  // Only a move or the clock changes a game, so pausing, browsing and saving can't heal its shell.
  claim every method except [start_egg, act, keep_time] { identical(@game, old @game) }
  // No move or other key touches the part of a tick that has been played.
  claim every method except [start_egg, keep_time] { @ticker == old @ticker }

pub fn App.new(egg: Egg, take shelf: Shelf, is_read_only: Bool) -> App {
  claim result.game.egg == egg and result.shelf.hatchlings == (old shelf).hatchlings

  App { game: Game.new(egg), shelf: Frozen.of(shelf), saving: Saving.new(is_read_only) }
}

pub fn App.start_egg(edit self, egg: Egg) {
  claim @game.egg == egg and @game.stage == :waiting and @game.time == 0s

  (@game, @ticker) = (Game.new(egg), Ticker.new())
  @close_shelf()
}

pub fn App.act(edit self, action: Action, now: Moment) {
  require @game.stage is not :hatched

  claim terminates

  // The game's rules hold for the move that the player made.
  claim (@game.stage == :hatched) == (old @game).is_opened_by(action)
  claim @game.stage != :waiting and @game.time == old @game.time and @game.egg == old @game.egg
  claim has_not_healed(old @game.shell, @game.shell)
  claim action == :peck or @game.shell == old @game.shell

  // A new chick goes on the shelf, and waits to be saved.
  claim if @game.stage is :hatched {
    @saving.has_unsaved() and any newest in @shelf.hatchlings {
      newest.is_from(@game) and adds_only(old @shelf, @shelf, newest)
    }
  } else {
    @saving == old @saving and @shelf.hatchlings == old @shelf.hatchlings
  }

  claim keeps_other_records(old @shelf, @shelf, @game.egg.kind)

  @game.act(action)
  if @game.stage is :hatched {
    hatchling = Hatchling.of(@game, now)
    @shelf.edit_value(shelf => shelf.add(hatchling))
    @saving.mark_hatched()
    (@shows_shelf, @selected, @lift) = (true, @shelf.hatchlings.size - 1, 0)
  }
}

// src/saving.stet says when these three are called.
pub fn App.mark_saved(edit self) { @saving.mark_saved() }

pub fn App.mark_save_failed(edit self, problem: FileProblem) {
  proved require @saving.has_unsaved()

  @saving.mark_failed(problem)
}

pub fn App.set_quit_warning(edit self, warning: QuitWarning) {
  if warning is not :off and not @shows_shelf { @open_shelf() }
  @saving.set_quit_warning(warning)
}

// The score, and the part of a tick that's still to be added to it.
spec fn App.time_played(self) -> Duration { @game.time + @ticker.into_tick }

// Counts the time up to `now`. `is_playing` says whether the time after that will count.
pub fn App.keep_time(edit self, now: Duration, is_playing: Bool) {
  claim terminates
  claim @ticker.read_at == now and @ticker.is_running == is_playing
  claim @game.stage == old @game.stage and @game.shell == old @game.shell

  // A pause adds nothing, and no time between pauses is lost, however short or long it is.
  claim if not old @ticker.is_running { @time_played() == (old self).time_played() }
  claim if old @ticker.is_running and @game.stage == :hatching {
    @time_played() == (old self).time_played() + (now - old @ticker.read_at)
  }

  ticks = @ticker.advance(now, is_playing)
  for done in 0..ticks {
    invariant @game.time
      == old @game.time + if @game.stage == :hatching { tick_time * done } else { 0s }

    @game.tick()
  }
}

pub fn App.raise_cap(edit self) { @lift = min(@lift + 1, max_lift) }

pub fn App.open_shelf(edit self) {
  @shows_shelf = true
  @select(@shelf.hatchlings.size - 1)
}

// There's no egg to go back to once the chick is out. The warning can't outlast its screen.
pub fn App.close_shelf(edit self) {
  @saving.set_quit_warning(:off)
  @shows_shelf = @game.stage is :hatched
}

// Does nothing if there's no shell at that position.
pub fn App.select(edit self, position: Int) {
  if 0 <= position < @shelf.hatchlings.size { (@selected, @lift) = (position, 0) }
}

pub fn App.selected_hatchling(self) -> read Hatchling? { @shelf.hatchlings.get(@selected) }

pub fn App.select_record_holder(edit self) {
  if @selected_hatchling()?.kind is some(kind) and @shelf.quickest(kind) is some(best) {
    @select(best)
  }
}
