// A timer's ticks are worked out when they're read, so a frame costs nothing for each timer.
import ./access { Refusal }

// Times are in frames from now. A timer that repeats first ticks after one period.
pub type Schedule = stopped | once(u32) | repeating(u32)

// The period is 0 if the timer doesn't repeat.
pub type Timer { next_tick: Int? = none, period: u32 = 0 }

pub fn Timer.new(schedule: Schedule, now: Size) -> Timer fails Refusal {
  match schedule {
    :stopped => Timer {}
    :once(delay) => Timer { next_tick: now + delay }
    :repeating(0) => fail :zero_period
    :repeating(period) => Timer { next_tick: now + period, period }
  }
}

pub fn Timer.is_due(self, now: Size) -> Bool { @next_tick is some(tick) and tick <= now }

// Returns the number of ticks since the last call.
pub fn Timer.take_ticks(edit self, now: Size) -> Int {
  // A tick is neither missed nor taken twice.
  claim if (old self).is_due(now) { result > 0 } else { result == 0 }
  claim not @is_due(now)

  first = @next_tick else return 0
  if first > now { return 0 }

  if @period == 0 {
    @next_tick = none
    return 1
  }

  ticks = 1 + (now - first) / @period
  @next_tick = first + ticks * @period
  ticks
}
