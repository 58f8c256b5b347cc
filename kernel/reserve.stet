// One reserve's energy, and how to bring it up to date in constant time, however long it was idle.
import ./units { Energy, Millis, Power }

// Says how long the taps have run. They all run and pause together, so one clock serves every
// reserve. It falls behind the real time while the battery can't feed them.
pub data FlowClock {
  reading: Millis = 0,
  period: Int = 0,  // The number of drain periods that have ended.
  at_period_start: Millis = 0,
  at_previous_start: Millis = 0,
} where at_previous_start <= at_period_start <= reading

pub type Mode =
  // Its expired energy drains back.
  | idle
  // It keeps its expired energy for a job.
  | saving
  // It's saving, and offers the radio all that it holds beyond this amount.
  | pooled(Energy)

// The amounts are as of the last settling, when the flow clock showed `mark` and `period`.
pub data Reserve {
  mode: Mode = :idle,
  rate: Power = 0,      // What flows in, less what flows out.
  fresh: Energy = 0,    // This left the battery in the current period.
  stale: Energy = 0,    // This left it in the period before, and expires when the current one ends.
  expired: Energy = 0,  // This is older still, and was kept for a job.
  mark: Millis,
  period: Int,
}

pub fn Reserve.empty(clock: FlowClock) -> Reserve {
  Reserve { mark: clock.reading, period: clock.period }
}

pub fn Reserve.fresh_at(self, clock: FlowClock) -> Int {
  if @period == clock.period { return @fresh + @rate * (clock.reading - @mark) }
  @rate * (clock.reading - clock.at_period_start)
}

pub fn Reserve.stale_at(self, clock: FlowClock) -> Int {
  if @period == clock.period { return @stale }
  if @period == clock.period - 1 { return @fresh + @rate * (clock.at_period_start - @mark) }
  @rate * (clock.at_period_start - clock.at_previous_start)
}

pub fn Reserve.level_at(self, clock: FlowClock) -> Int {
  claim result == @exact_level(clock)

  if @mode is :idle { return @fresh_at(clock) + @stale_at(clock) }
  @fresh + @stale + @expired + @rate * (clock.reading - @mark)
}

// What it offers toward the radio's startup.
pub fn Reserve.offer_at(self, clock: FlowClock) -> Int {
  if @mode is :pooled(kept) { @level_at(clock) - kept } else { 0 }
}

// It's inline because every payment calls it.
pub inline fn Reserve.settled(self, clock: FlowClock) -> Reserve {
  claim result.is_settling_of(self, clock)

  fresh = @fresh_at(clock)
  stale = @stale_at(clock)
  expired = @level_at(clock) - fresh - stale
  Reserve { ..self, fresh, stale, expired, mark: clock.reading, period: clock.period }
}

// Takes an amount out of a settled reserve, using its oldest energy first.
pub fn Reserve.less(self, amount: Energy) -> Reserve {
  left = @fresh + @stale + @expired - amount
  fresh = min(@fresh, left)
  stale = min(@stale, left - fresh)
  Reserve { ..self, fresh, stale, expired: left - fresh - stale }
}

// Adds unexpired energy to a settled reserve, or takes it out if the amounts are negative.
pub fn Reserve.plus(self, fresh: Int, stale: Int) -> Reserve {
  Reserve { ..self, fresh: @fresh + fresh, stale: @stale + stale }
}

// The claims are written in terms of these. Their arithmetic is exact, and they're never compiled.

pub spec fn Reserve.exact_fresh(self, clock: FlowClock) -> Int {
  if @period == clock.period {
    @fresh + @rate * (clock.reading - @mark)
  } else {
    @rate * (clock.reading - clock.at_period_start)
  }
}

pub spec fn Reserve.exact_stale(self, clock: FlowClock) -> Int {
  if @period == clock.period {
    @stale
  } else if @period == clock.period - 1 {
    @fresh + @rate * (clock.at_period_start - @mark)
  } else {
    @rate * (clock.at_period_start - clock.at_previous_start)
  }
}

pub spec fn Reserve.exact_level(self, clock: FlowClock) -> Int {
  if @mode is :idle {
    @exact_fresh(clock) + @exact_stale(clock)
  } else {
    @fresh + @stale + @expired + @rate * (clock.reading - @mark)
  }
}

pub spec fn Reserve.exact_offer(self, clock: FlowClock) -> Int {
  if @mode is :pooled(kept) { @exact_level(clock) - kept } else { 0 }
}

// It was last settled at some earlier reading of this clock, and it holds what its mode says.
pub spec fn Reserve.is_valid(self, clock: FlowClock) -> Bool {
  @period <= clock.period
    and @mark <= clock.reading
    and (@period == clock.period or @mark <= clock.at_period_start)
    and (if @mode is :pooled(kept) { kept <= @fresh + @stale + @expired })
}

pub spec fn Reserve.is_unused(self) -> Bool { @rate == 0 and @fresh == 0 and @stale == 0 }

pub spec fn Reserve.is_settled(self, clock: FlowClock) -> Bool {
  @period == clock.period and @mark == clock.reading
}

// It's the other reserve, brought up to date.
pub spec fn Reserve.is_settling_of(self, other: Reserve, clock: FlowClock) -> Bool {
  @is_settled(clock)
    and @mode == other.mode
    and @rate == other.rate
    and @fresh == other.exact_fresh(clock)
    and @stale == other.exact_stale(clock)
    and @fresh + @stale + @expired == other.exact_level(clock)
}
