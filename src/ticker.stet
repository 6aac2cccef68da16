// Turns the time that's played into the game's ticks. A pause may come in the middle of a tick, so
// the part that has been played is kept until play goes on.
import ./game { tick_time }

pub type Ticker {
  pub readonly is_running: Bool = false,
  // The program's clock at the last reading, and how much of a tick had been played by then.
  pub readonly read_at: Duration = 0s,
  pub readonly into_tick: Duration = 0s,
}
  claim 0s <= @read_at and 0s <= @into_tick < tick_time

pub fn Ticker.new() -> Ticker { Ticker {} }

// How long after the last reading the next tick is due.
pub fn Ticker.time_to_tick(self) -> Duration {
  claim @into_tick + result == tick_time

  tick_time - @into_tick
}

// Counts the time up to `now`, and then runs or pauses. Returns how many ticks are due, which may
// be several if the terminal is slow.
pub fn Ticker.advance(edit self, now: Duration, is_running: Bool) -> Size {
  require now >= @read_at

  claim @read_at == now and @is_running == is_running
  claim if not old @is_running { result == 0 and @into_tick == old @into_tick }
  claim if old @is_running {
    @into_tick + tick_time * result == old @into_tick + (now - old @read_at)
  }

  played = if @is_running { @into_tick + (now - @read_at) } else { @into_tick }
  self = Ticker { is_running, read_at: now, into_tick: played % tick_time }
  played / tick_time
}
