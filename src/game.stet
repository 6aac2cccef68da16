// One chick's way out of one egg. There are no ports here, so the caller says when time passes.
import random { Rng }
import ./chick { Chick, Effort }
import ./crack
import ./egg { Egg }
import ./grid { Spot }
import ./laying
import ./ring { Trail, hold_along, is_ring, is_weakest_ring }
import ./shell { Shell, has_not_healed }

pub const tick_time = 50ms

// A hole lets in this much breath a tick at the beak, and 1 less for every `air_falloff` cells
// away.
const max_hole_air = 8
const air_falloff = 2

pub type Action = left | right | up | down | peck | push

// The clock doesn't run until the chick's first action.
pub type Stage = waiting | hatching | hatched

// What came of the latest effort.
pub type News = too_tired(Effort) | pecked(Peck) | cap_held(force: Int, hold: Int) | held_back

pub data Peck { pulse: Int, cracked: List<Spot>, opened_hole: Bool }

pub type Game {
  pub readonly egg: Egg,
  pub readonly shell: Shell,
  pub readonly weakest: Trail,
  pub readonly chick: Chick = Chick.new(),
  pub readonly beak: Spot = Spot { column: grid.columns / 2, row: grid.rows / 2 },
  pub readonly stage: Stage = :waiting,
  pub readonly time: Duration = 0s,
  pub readonly news: News? = none,
  pub readonly news_time: Duration = 0s,
  rng: Rng,
}
  claim is_weakest_ring(@shell, @weakest)
  claim @time >= 0s
  // Only a goose has pores, and its shell never has a hole anywhere else.
  claim @shell.pores.size == if @egg.kind == :goose { 4 } else { 0 }
  claim every spot: Spot {
    if @egg.kind == :goose and @shell.at(spot).has_hole { @shell.pores.has(spot) }
  }
  claim every method { has_not_healed(old @shell, @shell) and @egg == old @egg }
  // Nothing but a push takes the cap off.
  claim every method except [act, push] { (@stage == :hatched) == (old @stage == :hatched) }
  // Once the chick is out, its score and its shell are final.
  claim every pub method {
    if old @stage == :hatched {
      @stage == :hatched and @time == old @time and @shell == old @shell
    }
  }

pub fn Game.new(egg: Egg) -> Game {
  var rng = random.new(egg.seed)
  shell = laying.lay(egg.kind, edit rng)
  Game { egg, shell, weakest: ring.weakest(shell), rng }
}

// The breath that reaches the chick in each tick.
pub fn Game.air(self) -> Size {
  @shell.holes().sum(hole => max(max_hole_air - @beak.distance(hole) / air_falloff, 0))
}

// The latest news, unless it's this old already.
pub fn Game.recent_news(self, max_age: Duration) -> News? {
  if @time - @news_time < max_age { @news } else { none }
}

pub fn Game.tick(edit self) {
  claim @time == if old @stage == :hatching { old @time + tick_time } else { old @time }
  claim @stage == old @stage and @shell == old @shell and @beak == old @beak

  match @stage {
    // The pulse beats, but looking over the egg costs no breath.
    :waiting => @chick.tick(chick.full)
    :hatching => {
      @time += tick_time
      @chick.tick(@air())
    }
    :hatched => {}
  }
}

// Whether some ring is cracked all the way round, or has bridges that are weaker than this force.
pub spec fn gives_way(shell: Shell, force: Int) -> Bool {
  any spots: [Spot] {
    is_ring(spots) and (hold_along(shell, spots) == 0 or hold_along(shell, spots) < force)
  }
}

spec fn effort_of(action: Action) -> Effort? {
  match action {
    :left | :right => :turn
    :up | :down => none
    :peck => :peck
    :push => :push
  }
}

// Whether this move would take the cap off.
pub spec fn Game.is_opened_by(self, action: Action) -> Bool {
  action == :push and @chick.can(:push) and gives_way(@shell, @chick.force(:push))
}

// The green, as the claims know it. It's kept apart from `Chick.is_on_green`, which they check.
spec fn is_at_crest(body: Chick) -> Bool { body.pulse() == 100 }

spec fn Game.holds_back(self, action: Action) -> Bool {
  action == :push and @chick.can(:push) and not is_at_crest(@chick) and not @is_opened_by(action)
}

pub fn Game.act(edit self, action: Action) {
  // The clock: a move starts it, and takes no time.
  claim @stage != :waiting and @time == old @time

  // Costs: aiming is free, and an effort costs its strength and breath. One that's beyond the chick
  // does nothing and costs nothing. A push that's held back has its own claim below.
  claim if effort_of(action) is none { @chick == old @chick }
  claim if old @stage != :hatched and effort_of(action) is some(effort) {
    if not (old @chick).can(effort) {
      @chick == old @chick and @shell == old @shell and @beak == old @beak
    } else if not (old self).holds_back(action) {
      @chick.strength == old @chick.strength - effort.strength
        and @chick.breath == max(old @chick.breath - effort.breath, 0)
    }
  }

  // Pecking: nothing else damages the shell, and a peck cuts as deep as the gauge says.
  claim action == :peck or @shell == old @shell
  claim if old @stage != :hatched and action == :peck {
    @shell.at(@beak).uncut == max((old @shell).at(@beak).uncut - (old @chick).force(:peck), 0)
  }

  // A firm peck on a crack opens a hole there, unless it's a goose's and no pore. Nothing else
  // does.
  claim every spot: Spot {
    is_opened = old @stage != :hatched
      and action == :peck
      and spot == @beak
      and crack.opens_hole(old @shell, spot, (old @chick).force(:peck))
    @shell.at(spot).has_hole == ((old @shell).at(spot).has_hole or is_opened)
  }

  // Pushing: the cap comes off just when the shell gives way to a push.
  claim (@stage == :hatched) == (old @stage == :hatched or (old self).is_opened_by(action))

  // On the green, the gauge's "best push" is real. The cap stays on only if the bridges hold at
  // least that much, and a chick that was fit to push has then pushed with all of it.
  claim if action == :push and is_at_crest(old @chick) and @stage != :hatched {
    best_push = (old @chick).peak_force(:push)
    old @weakest.hold >= best_push
      and if (old @chick).can(:push) { @news == :cap_held(best_push, @weakest.hold) }
  }

  // Off the green, a push that's held back starts the clock and is reported. It leaves no other
  // trace, so it can't be made later, or change how a crack runs.
  claim if old @stage != :hatched and (old self).holds_back(action) {
    identical(self, Game { ..old self, stage: :hatching, news: some(:held_back), news_time: @time })
  }

  // Whatever `holds_back` says, missing the green never wastes the chick's strength or breath.
  claim if action == :push and not is_at_crest(old @chick) {
    @stage == :hatched or @chick == old @chick
  }

  if @stage is :hatched { return }
  @stage = :hatching
  match action {
    :left => @turn(-1)
    :right => @turn(1)
    :up => @tilt(-1)
    :down => @tilt(1)
    :peck => @peck()
    :push => @push()
  }
}

fn Game.turn(edit self, right: i8) {
  if @spend(:turn) { @beak.column = grid.wrap(@beak.column + right) }
}

fn Game.tilt(edit self, down: i8) {
  if not @chick.is_dozing() and @beak.moved(0, down) is some(spot) { @beak = spot }
}

fn Game.peck(edit self) {
  force = @chick.force(:peck)
  if not @spend(:peck) { return }

  before = @shell
  var after = copy before
  crack.strike(edit after, edit @rng, @beak, force)
  (@shell, @weakest) = (after, ring.weakest(after))
  @report(:pecked(Peck {
    pulse: @chick.pulse(),
    cracked: grid.all_spots.filter(
      spot => after.at(spot).is_cracked() and not before.at(spot).is_cracked()
    ),
    opened_hole: after.at(@beak).has_hole and not before.at(@beak).has_hole,
  }))
}

// Off the green, the chick holds back a push that would fail. One that's strong enough goes ahead,
// since NOTES.md says that such a push always takes the cap off.
fn Game.push(edit self) {
  force = @chick.force(:push)
  would_open = @yields_to(force)
  if @chick.can(:push) and not @chick.is_on_green() and not would_open {
    @report(:held_back)
    return
  }

  if not @spend(:push) { return }

  if would_open { @stage = :hatched } else { @report(:cap_held(force, @weakest.hold)) }
}

pub fn Game.yields_to(self, force: Int) -> Bool {
  claim result == gives_way(@shell, force)

  @weakest.hold == 0 or @weakest.hold < force
}

// Returns false, and spends nothing, if the chick can't make the effort.
fn Game.spend(edit self, effort: Effort) -> Bool {
  if not @chick.can(effort) {
    @report(:too_tired(effort))
    return false
  }

  @chick.spend(effort)
  true
}

fn Game.report(edit self, take news: News) { (@news, @news_time) = (some(news), @time) }
