// The chick's body: its breath, its strength, and the pulse on which its strength returns.

pub const full = 1000
pub type Level = Int where 0 <= it <= full

// The pulse at each tick of one beat, as a percentage. It swells slowly and drops quickly.
pub const pulse_wave: [Int] = [
  20, 20, 20, 22, 25, 28, 32, 36, 41, 47, 53, 60,
  68, 76, 85, 93, 100, 100, 100, 100, 85, 60, 40, 25,
]

// The pulse on its crest. The beak is green then, so the crest is also called the green.
pub const green_pulse = 100
const crest_start = 16

pub fn is_green(pulse: Int) -> Bool { pulse == green_pulse }

pub type Phase = Int where 0 <= it < pulse_wave.size

// What each effort costs, and its force when the chick is at full strength on the pulse's crest.
pub table Effort | strength: Size | breath: Size | max_force: Size {
  turn           | 10             | 3            | 0
  peck           | 200            | 90           | 16
  push           | 450            | 200          | 24
}

// What a beat gives back, with no breath and with full breath.
const min_recovery = 30
const max_recovery = 220

pub const breath_per_tick = 4
const doze_ticks = 70
const dozing_breath_per_tick = 3

pub type Chick {
  pub readonly breath: Level = full,
  pub readonly strength: Level = full,
  pub readonly phase: Phase = 0,
  ticks_until_awake: Size = 0,
}
  claim @ticks_until_awake <= doze_ticks

// A gauge can't be fuller than full or emptier than empty.
fn level(amount: Int) -> Level { amount.clamp(0, full) }

pub fn Chick.new() -> Chick { Chick {} }

pub fn Chick.pulse(self) -> Int { pulse_wave[@phase] }

pub fn Chick.is_on_green(self) -> Bool { is_green(@pulse()) }

pub fn Chick.is_dozing(self) -> Bool { @ticks_until_awake > 0 }

pub fn Chick.can(self, effort: Effort) -> Bool { not @is_dozing() and @strength >= effort.strength }

// The force that this effort would have on the crest of the pulse.
pub fn Chick.peak_force(self, effort: Effort) -> Size {
  claim result >= @force(effort)
  claim if @pulse() == 100 { result == @force(effort) }

  @force_at(effort, green_pulse)
}

pub fn Chick.force(self, effort: Effort) -> Size {
  // However ill-timed a peck is, it does some damage.
  claim if effort is :peck and @can(effort) { result >= 1 }

  @force_at(effort, @pulse())
}

fn Chick.force_at(self, effort: Effort, pulse: Int) -> Size {
  if not @can(effort) { return 0 }
  (effort.max_force * @strength * pulse).ceil_div(full * 100)
}

pub fn Chick.spend(edit self, effort: Effort) {
  proved require @can(effort)

  @strength -= effort.strength
  @breath = level(@breath - effort.breath)
}

// After at most this many ticks of rest, the chick is awake and able to push.
pub spec fn Chick.ticks_to_recover(self) -> Int {
  if @strength >= Effort.push.strength { return @ticks_until_awake }

  to_crest = if @phase < crest_start {
    crest_start - @phase
  } else {
    crest_start + pulse_wave.size - @phase
  }

  beats = (Effort.push.strength - @strength).ceil_div(min_recovery)
  to_crest + (beats - 1) * pulse_wave.size + doze_ticks
}

// `air` is the breath that holes let in during this tick.
pub fn Chick.tick(edit self, air: Size) {
  // Resting never costs strength, and every beat gives some back, even with no air at all.
  claim @strength >= old @strength
  claim if @phase == crest_start { @strength > old @strength or @strength == full }
  claim (old self).can(:push) or 0 <= @ticks_to_recover() < (old self).ticks_to_recover()

  @phase = (@phase + 1) % pulse_wave.size
  if @phase == crest_start {
    @strength = level(@strength + min_recovery + (max_recovery - min_recovery) * @breath / full)
  }

  if @is_dozing() {
    @ticks_until_awake -= 1
    @breath = level(@breath + air + dozing_breath_per_tick)
  } else if @breath == 0 {
    @ticks_until_awake = doze_ticks
  } else {
    @breath = level(@breath + air - breath_per_tick)
  }
}
