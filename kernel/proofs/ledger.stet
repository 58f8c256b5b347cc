// What the ledger's totals stand for, and why they can be kept up without visiting the reserves.
part of ledger

spec fn level_sum(reserves: [Reserve], clock: FlowClock) -> Int {
  reserves.sum(reserve => reserve.exact_level(clock))
}

spec fn rate_sum(reserves: [Reserve]) -> Int { reserves.sum(reserve => reserve.rate) }

spec fn idle_rate_sum(reserves: [Reserve]) -> Int {
  reserves.sum(reserve => if reserve.mode is :idle { reserve.rate } else { 0 })
}

spec fn idle_fresh_sum(reserves: [Reserve], clock: FlowClock) -> Int {
  reserves.sum(reserve => if reserve.mode is :idle { reserve.exact_fresh(clock) } else { 0 })
}

spec fn idle_stale_sum(reserves: [Reserve], clock: FlowClock) -> Int {
  reserves.sum(reserve => if reserve.mode is :idle { reserve.exact_stale(clock) } else { 0 })
}

spec fn pool_rate_sum(reserves: [Reserve]) -> Int {
  reserves.sum(reserve => if reserve.mode is :pooled(_) { reserve.rate } else { 0 })
}

spec fn offer_sum(reserves: [Reserve], clock: FlowClock) -> Int {
  reserves.sum(reserve => reserve.exact_offer(clock))
}

// While the taps run, each sum grows at the sum of its reserves' rates.
proof fn sums_after_flow(reserves: [Reserve], before: FlowClock, after: FlowClock) {
  require after.period == before.period and after.at_period_start == before.at_period_start
  require after.at_previous_start == before.at_previous_start

  spec time = after.reading - before.reading

  claim level_sum(reserves, after) == level_sum(reserves, before) + rate_sum(reserves) * time
  claim idle_fresh_sum(reserves, after)
    == idle_fresh_sum(reserves, before) + idle_rate_sum(reserves) * time
  claim idle_stale_sum(reserves, after) == idle_stale_sum(reserves, before)
  claim offer_sum(reserves, after) == offer_sum(reserves, before) + pool_rate_sum(reserves) * time

  if reserves.size > 0 {
    sums_after_flow(reserves[..reserves.size - 1], before, after)
  }
}

// When a period ends, the reserves lose just the stale energy of those that are idle.
proof fn sums_after_period(reserves: [Reserve], before: FlowClock, after: FlowClock) {
  require after.period == before.period + 1 and after.reading == before.reading
  require after.at_period_start == before.reading
    and after.at_previous_start == before.at_period_start
  require every reserve in reserves { reserve.period <= before.period }

  claim level_sum(reserves, after) == level_sum(reserves, before) - idle_stale_sum(reserves, before)
  claim idle_fresh_sum(reserves, after) == 0
  claim idle_stale_sum(reserves, after) == idle_fresh_sum(reserves, before)
  claim offer_sum(reserves, after) == offer_sum(reserves, before)

  if reserves.size > 0 {
    sums_after_period(reserves[..reserves.size - 1], before, after)
  }
}

pub proof fn Ledger.empty_pool_offers_nothing(self) {
  claim if @pooled_count() == 0 { @pool() == 0 }
  claim if @pooled_count() == 0 {
    every mode in @modes() { mode is not :pooled(_) }
  }
}

// The inflows once the taps have run for this much longer.
spec fn inflows_after(inflows: [Inflow], reserves: [Reserve], time: Int) -> [Inflow] {
  require inflows.size == reserves.size

  range_list(0, reserves.size).map(id => Inflow {
    ..inflows[id],
    this_period: inflows[id].this_period + reserves[id].rate * time,
    in_all: inflows[id].in_all + reserves[id].rate * time,
  })
}

// The inflows once this much fresh and stale energy has been given.
spec fn inflows_after_gift(
  inflows: [Inflow],
  from: Int,
  to: Int,
  fresh: Int,
  stale: Int,
) -> [Inflow] {
  require 0 <= from < inflows.size and 0 <= to < inflows.size

  inflows
    .with_item_at(from, inflows[from].plus(-fresh, -stale))
    .with_item_at(to, inflows[to].plus(fresh, stale))
}

spec fn Inflow.plus(self, this_period: Int, last_period: Int) -> Inflow {
  Inflow {
    this_period: @this_period + this_period,
    last_period: @last_period + last_period,
    in_all: @in_all + this_period + last_period,
  }
}

// The inflows if no rate has changed in this period or the last.
spec fn steady_inflows(inflows: [Inflow], reserves: [Reserve], clock: FlowClock) -> [Inflow] {
  require inflows.size == reserves.size

  range_list(0, reserves.size).map(id => Inflow {
    ..inflows[id],
    this_period: reserves[id].rate * (clock.reading - clock.at_period_start),
    last_period: reserves[id].rate * (clock.at_period_start - clock.at_previous_start),
  })
}

pub proof fn Ledger.pool_is_all_offers(self) {
  claim @pool() == range_list(0, @levels().size).sum(id => @offer(id))
}
