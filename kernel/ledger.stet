// Keeps track of the energy that ordinary tasks may use: the battery, and the reserves it feeds.
//
// Letting time pass never visits a reserve. It moves the flow clock, the battery and a few totals.
// A reserve's own level is worked out from the clock when it's needed.
part proofs/ledger

import ./reserve { FlowClock, Mode, Reserve }
import ./units { Energy, Millis, Period, Power }

// Sums over the reserves, which are always up to date.
type Totals {
  rate: Power = 0,
  idle_rate: Power = 0,
  idle_fresh: Energy = 0,
  idle_stale: Energy = 0,
  pool_rate: Power = 0,
  pool: Energy = 0,
}

// What a reserve's taps and gifts brought it, less what they took: in this drain period, in the
// last, and in all the time that wasn't skipped. A gift counts in the period when its energy left
// the battery.
spec data Inflow { this_period: Int = 0, last_period: Int = 0, in_all: Int = 0 }

spec data Total { amount: Int = 0 }

pub type Ledger {
  pub readonly battery: Energy,
  pub readonly now: Millis = 0,
  pub readonly drain_period: Period,
  pub readonly left_in_period: Period,
  quiet_periods: Int = 0,  // How many periods have ended since a reserve was last changed.
  clock: FlowClock = FlowClock {},
  totals: Totals = Totals {},
  reserves: List<Reserve> = [],
  // The net rate of each reserve that's cut off. Its own rate is 0 until it's restored.
  cut_off_rates: List<Power?> = [],
  total_cut_off_rate: Power = 0,
  // There's one for each reserve. Unlike the levels, they're added up whenever time passes.
  inflows: ProofOnly<List<Inflow>> = proof_only([]),
  withdrawals: ProofOnly<List<Total>> = proof_only([]),
}
  claim every reserve in @reserves { reserve.is_valid(@clock) }
  claim @totals.rate == rate_sum(@reserves)
  claim @totals.idle_rate == idle_rate_sum(@reserves)
  claim @totals.idle_fresh == idle_fresh_sum(@reserves, @clock)
  claim @totals.idle_stale == idle_stale_sum(@reserves, @clock)
  claim @totals.pool_rate == pool_rate_sum(@reserves)
  claim @totals.pool == offer_sum(@reserves, @clock)
  // A period ends at each multiple of the drain period.
  claim @left_in_period == @drain_period - @now % @drain_period
  claim @inflows.size == @withdrawals.size == @cut_off_rates.size == @reserves.size
  // A reserve that's cut off holds nothing, and gets nothing.
  claim every id, reserve in @reserves {
    @cut_off_rates[id] is none or (reserve.is_unused() and reserve.expired == 0)
  }
  claim every id, reserve in @reserves {
    reserve.exact_level(@clock) + @withdrawals[id].amount <= @inflows[id].in_all
  }
  claim every id, reserve in @reserves {
    reserve.exact_fresh(@clock) <= @inflows[id].this_period
      and reserve.exact_stale(@clock) <= @inflows[id].last_period
  }
  claim every reserve in @reserves {
    reserve.period + @quiet_periods <= @clock.period or reserve.is_unused()
  }
  claim every pub method except [add_reserve, start_saving, stop_saving, join_pool, leave_pool] {
    @modes() == (old self).modes()
  }
  claim every pub method except [cut_off, restore] {
    every id: Int { @exact_is_cut_off(id) == (old self).exact_is_cut_off(id) }
  }
  // A reserve's only expired energy is what grew old there.
  claim every pub method except [pass] {
    every id: Int { @expired(id) <= (old self).expired(id) }
  }
  // Until the period ends, the rest stays in its reserve unless it's spent, given or cut off.
  claim every pub method except [give, cut_off] {
    if @now < old @now + old @left_in_period {
      every id: Int {
        @unexpired(id) + @withdrawn(id) >= (old self).unexpired(id) + (old self).withdrawn(id)
      }
    }
  }

pub spec fn Ledger.levels(self) -> [Int] { @reserves.map(reserve => reserve.exact_level(@clock)) }

// What a reserve holds that left the battery in this drain period.
spec fn Ledger.fresh(self, id: Int) -> Int {
  if @reserves.get(id) is some(reserve) { reserve.exact_fresh(@clock) } else { 0 }
}

// What it holds that left the battery in this period or the last.
pub spec fn Ledger.unexpired(self, id: Int) -> Int {
  if @reserves.get(id) is some(reserve) { @fresh(id) + reserve.exact_stale(@clock) } else { 0 }
}

// What a job has saved past the drain.
spec fn Ledger.expired(self, id: Int) -> Int { (@levels().get(id) else 0) - @unexpired(id) }

// What came into a reserve during this drain period and the last.
pub spec fn Ledger.recent_inflow(self, id: Int) -> Int {
  if @inflows.get(id) is some(inflow) { inflow.this_period + inflow.last_period } else { 0 }
}

pub spec fn Ledger.total_inflow(self, id: Int) -> Int { @inflows.get(id)?.in_all else 0 }

pub spec fn Ledger.withdrawn(self, id: Int) -> Int { @withdrawals.get(id)?.amount else 0 }

pub spec fn Ledger.modes(self) -> [Mode] { @reserves.map(reserve => reserve.mode) }

pub spec fn Ledger.exact_is_cut_off(self, id: Int) -> Bool {
  @cut_off_rates.get(id) is some(some(_))
}

pub spec fn Ledger.pooled_count(self) -> Int {
  @reserves.count(reserve => reserve.mode is :pooled(_))
}

// What the pooled reserves really hold beyond what they keep, without the running total.
pub spec fn Ledger.offers(self) -> Int { offer_sum(@reserves, @clock) }

// The same, for one reserve.
pub spec fn Ledger.offer(self, id: Int) -> Int {
  if @reserves.get(id) is some(reserve) { reserve.exact_offer(@clock) } else { 0 }
}

// Every reserve is as it was, apart from this one if there is one.
pub spec fn Ledger.changed_only(self, before: Ledger, id: Int?) -> Bool {
  @clock == before.clock
    and @reserves.size == before.reserves.size
    and every other, reserve in before.reserves { other == id or @reserves[other] == reserve }
}

// Every reserve that wasn't pooled is as it was.
pub spec fn Ledger.changed_only_pool(self, before: Ledger) -> Bool {
  @clock == before.clock
    and @reserves.size == before.reserves.size
    and every id, reserve in before.reserves {
      reserve.mode is :pooled(_) or @reserves[id] == reserve
    }
}

// An amount has gone from one reserve to another. It all arrived, and none of it had expired.
pub spec fn Ledger.has_moved_since(self, before: Ledger, from: Int, to: Int, amount: Int) -> Bool {
  @battery == before.battery
    and (every id: Int { @expired(id) == before.expired(id) })
    and @levels().size == before.levels().size
    and every id, level in before.levels() {
      @levels()[id] == level + if id == from { -amount } else if id == to { amount } else { 0 }
    }
}

// A gift's receiver has gained just the inflow that its giver has lost, period by period, and no
// other has changed.
pub spec fn Ledger.has_passed_on_inflow(
  self,
  before: Ledger,
  from: Int,
  to: Int,
  amount: Int,
) -> Bool {
  earlier = before.inflows.get(from) else return false
  later = @inflows.get(from) else return false
  (fresh, stale) =
    (earlier.this_period - later.this_period, earlier.last_period - later.last_period)
  fresh >= 0
    and stale >= 0
    and fresh + stale == amount
    and @inflows.size == before.inflows.size
    and every id, inflow in before.inflows {
      @inflows[id]
        == if id == from {
          inflow.plus(-fresh, -stale)
        } else if id == to {
          inflow.plus(fresh, stale)
        } else {
          inflow
        }
    }
}

// All the energy in the ledger.
pub spec fn Ledger.held(self) -> Int {
  claim result == @battery + @levels().sum()

  @battery + level_sum(@reserves, @clock)
}

pub fn Ledger.new(charge: Energy, drain_period: Period) -> Ledger {
  claim result.held() == charge

  Ledger { battery: charge, drain_period, left_in_period: drain_period }
}

// Adds an empty reserve. Reserves are numbered from 0, in the order that they were added.
pub fn Ledger.add_reserve(edit self) -> Size {
  claim @held() == (old self).held()
  claim @modes() == (old self).modes() + [:idle]

  @reserves.push(Reserve.empty(@clock))
  @cut_off_rates.push(none)
  @inflows = proof_only(@inflows + [Inflow {}])
  @withdrawals = proof_only(@withdrawals + [Total {}])
  @reserves.size - 1
}

pub fn Ledger.level(self, id: Size) -> Energy {
  claim result == @levels()[id]

  @reserves[id].level_at(@clock)
}

// What a reserve holds that hasn't expired.
pub fn Ledger.givable(self, id: Size) -> Energy {
  claim result == @unexpired(id)

  @reserves[id].fresh_at(@clock) + @reserves[id].stale_at(@clock)
}

// How fast a reserve fills while the taps run.
pub fn Ledger.rate(self, id: Size) -> Power { @reserves[id].rate }

// The rates of the taps into a reserve, less those of the taps out of it, even if it's cut off.
pub fn Ledger.net_rate(self, id: Size) -> Power { @cut_off_rates[id] else @rate(id) }

pub fn Ledger.total_net_rate(self) -> Power { @totals.rate + @total_cut_off_rate }

pub fn Ledger.is_cut_off(self, id: Size) -> Bool { @cut_off_rates[id] is not none }

// What the pooled reserves offer toward the radio's startup, and how fast that grows.
pub fn Ledger.pool(self) -> Energy { @totals.pool }

pub fn Ledger.pool_rate(self) -> Power { @totals.pool_rate }

pub fn Ledger.is_pooled(self, id: Size) -> Bool { @reserves[id].mode is :pooled(_) }

// How long the taps have run, apart from the time that `skip_repeats` left out.
pub fn Ledger.flowed(self) -> Millis { @clock.reading }

// How much of this time the battery can feed the taps for, if nothing drains back to it.
pub fn Ledger.flow_time(self, time: Millis) -> Millis {
  if i128(@totals.rate) * time <= @battery { time } else { @battery / @totals.rate }
}

// Sets a reserve's net rate.
pub fn Ledger.set_rate(edit self, id: Size, rate: Power) {
  claim @held() == (old self).held()

  if @cut_off_rates[id] is some(earlier) {
    @total_cut_off_rate += rate - earlier
    @cut_off_rates[id] = rate
    return
  }

  before = @reserves[id].settled(@clock)
  @replace(id, before, Reserve { ..before, rate })
}

// Returns all that a reserve holds to the battery, and leaves its power there from now on.
pub fn Ledger.cut_off(edit self, id: Size) {
  require not @is_pooled(id), not @is_cut_off(id)
  claim @held() == (old self).held()

  before = @reserves[id].settled(@clock)
  @battery += before.fresh + before.stale + before.expired
  @replace(id, before, Reserve { ..before, rate: 0, fresh: 0, stale: 0, expired: 0 })
  @cut_off_rates[id] = before.rate
  @total_cut_off_rate += before.rate
}

// Lets a reserve that was cut off fill again.
pub fn Ledger.restore(edit self, id: Size) {
  claim @held() == (old self).held()

  rate = @cut_off_rates[id] else panic("only a reserve that's cut off is restored")
  @cut_off_rates[id] = none
  @total_cut_off_rate -= rate
  @set_rate(id, rate)
}

// Has a reserve keep its expired energy for a job, until the next withdrawal.
pub fn Ledger.start_saving(edit self, id: Size) {
  require not @is_pooled(id)
  claim @held() == (old self).held()
  claim @modes() == (old self).modes().with_item_at(id, :saving)

  before = @reserves[id].settled(@clock)
  @replace(id, before, Reserve { ..before, mode: :saving })
}

pub fn Ledger.stop_saving(edit self, id: Size) {
  require not @is_pooled(id)
  claim @held() == (old self).held()
  claim @modes() == (old self).modes().with_item_at(id, :idle)

  before = @reserves[id].settled(@clock)
  @battery += before.expired
  @replace(id, before, Reserve { ..before, mode: :idle, expired: 0 })
}

// Offers the radio all that a reserve holds beyond `kept`, and all that flows into it from now on.
// The energy stays in the reserve until it's withdrawn.
pub fn Ledger.join_pool(edit self, id: Size, kept: Energy) {
  require not @is_pooled(id), kept <= @level(id)
  claim @held() == (old self).held()
  claim @modes() == (old self).modes().with_item_at(id, :pooled(kept))

  before = @reserves[id].settled(@clock)
  @replace(id, before, Reserve { ..before, mode: :pooled(kept) })
}

// Takes back a reserve's offer, and returns how much it was. The reserve goes on saving.
pub fn Ledger.leave_pool(edit self, id: Size) -> ignorable Energy {
  require @is_pooled(id)
  claim @held() == (old self).held()
  claim @modes() == (old self).modes().with_item_at(id, :saving)
  claim @pool() == (old self).pool() - result and @pooled_count() == (old self).pooled_count() - 1
  claim @changed_only(old self, id)

  before = @reserves[id].settled(@clock)
  @replace(id, before, Reserve { ..before, mode: :saving })
  before.offer_at(@clock)
}

// Takes energy out of a reserve. Any expired energy that this doesn't use goes back to the battery,
// or else a reserve could hoard just by staying busy.
pub fn Ledger.withdraw(edit self, id: Size, amount: Energy) {
  require not @is_pooled(id)
  claim @held() == (old self).held() - amount
  claim @pool() == (old self).pool() and @pooled_count() == (old self).pooled_count()
  claim @changed_only(old self, id)

  before = @reserves[id].settled(@clock)
  after = before.less(amount)
  @battery += after.expired
  @replace(id, before, Reserve { ..after, expired: 0 })
  @withdrawals =
    proof_only(@withdrawals.with_item_at(id, Total { amount: @withdrawn(id) + amount }))
}

// Moves the newest of one reserve's energy to another. It keeps its age, or else two reserves could
// hoard by passing it back and forth.
pub fn Ledger.give(edit self, from: Size, to: Size, amount: Energy) {
  require from != to, amount <= @givable(from), not @is_cut_off(to)
  require if @reserves[from].mode is :pooled(kept) { kept <= @level(from) - amount }
  claim @held() == (old self).held()
  claim @has_moved_since(old self, from, to, amount)
  claim @has_passed_on_inflow(old self, from, to, amount)

  // No other choice of the giver's energy would have lasted the receiver longer.
  claim @fresh(to) - (old self).fresh(to) == min(amount, (old self).fresh(from))

  (giver, receiver) = (@reserves[from].settled(@clock), @reserves[to].settled(@clock))
  fresh = min(amount, giver.fresh)
  stale = amount - fresh
  @replace(from, giver, giver.plus(-fresh, -stale))
  @inflows = proof_only(inflows_after_gift(@inflows, from, to, fresh, stale))
  @replace(to, receiver, receiver.plus(fresh, stale))
}

fn Ledger.replace(edit self, id: Size, before: Reserve, after: Reserve) {
  proved require id < @reserves.size and before.is_settling_of(@reserves[id], @clock)
  proved require after.is_settled(@clock) and after.is_valid(@clock)
  proved require after.fresh <= @inflows[id].this_period and after.stale <= @inflows[id].last_period
  proved require after.exact_level(@clock) + @withdrawn(id) <= @total_inflow(id)
  proved require if @exact_is_cut_off(id) { after.is_unused() and after.expired == 0 }

  @totals.remove(before)
  @totals.add(after)
  @reserves[id] = after
  @quiet_periods = 0
}

// Lets time pass, to the end of the current drain period at most. The taps run for as many of those
// milliseconds as the battery can feed them all.
pub fn Ledger.pass(edit self, time: Millis) {
  require time <= @left_in_period
  claim @held() == (old self).held()

  running = @flow_time(time)
  @battery -= @totals.rate * running
  @totals.idle_fresh += @totals.idle_rate * running
  @totals.pool += @totals.pool_rate * running
  spec earlier = @clock
  @clock.reading += running
  proof sums_after_flow(@reserves, earlier, @clock)
  @inflows = proof_only(inflows_after(@inflows, @reserves, running))
  if time == @left_in_period {
    @end_period()
  } else {
    @now += time
    @left_in_period -= time
  }
}

// Skips as much of this time as would only bring every level back to where it is now.
pub fn Ledger.skip_repeats(edit self, time: Millis) {
  claim @held() == (old self).held()

  if not @is_repeating() { return }
  @now += time / @drain_period / 2 * 2 * @drain_period

  // All that came in before the skip is now too old to count. That the taps would have run for as
  // long in the last two periods as in the two before the skip is only tested.
  @inflows = proof_only(steady_inflows(@inflows, @reserves, @clock))
}

// Whether the levels now repeat every two periods, for as long as no reserve is changed.
//
// After one whole quiet period, the idle reserves hold just what flowed in it. From then on the
// taps run for all of each period, or else for as long as what the period before left in the
// battery allows, which alternates between two lengths. A reserve that's saving breaks that pattern
// for as long as anything flows into it.
fn Ledger.is_repeating(self) -> Bool {
  if @quiet_periods < 3 { return false }  // The first of them may not have been quiet throughout.
  has_run_dry = @battery < @totals.rate and @clock.at_previous_start == @clock.reading
  @totals.rate == @totals.idle_rate or has_run_dry
}

// Moves on to the end of the period. That drains the stale energy of every idle reserve back to the
// battery, and makes the fresh energy stale.
fn Ledger.end_period(edit self) {
  claim @held() == (old self).held()

  @battery += @totals.idle_stale
  @totals = Totals { ..@totals, idle_stale: @totals.idle_fresh, idle_fresh: 0 }
  @inflows = proof_only(
    @inflows.map(inflow => Inflow { ..inflow, this_period: 0, last_period: inflow.this_period })
  )
  @now += @left_in_period
  @left_in_period = @drain_period
  @quiet_periods += 1
  @clock = FlowClock {
    reading: @clock.reading,
    period: @clock.period + 1,
    at_period_start: @clock.reading,
    at_previous_start: @clock.at_period_start,
  }

  proof sums_after_period(@reserves, old @clock, @clock)
}

fn Totals.add(edit self, reserve: Reserve) { @count(reserve, 1) }

fn Totals.remove(edit self, reserve: Reserve) { @count(reserve, -1) }

inline fn Totals.count(edit self, reserve: Reserve, sign: Int) {
  @rate += sign * reserve.rate
  match reserve.mode {
    :idle => {
      @idle_rate += sign * reserve.rate
      @idle_fresh += sign * reserve.fresh
      @idle_stale += sign * reserve.stale
    }
    :saving => {}
    :pooled(kept) => {
      @pool_rate += sign * reserve.rate
      @pool += sign * (reserve.fresh + reserve.stale + reserve.expired - kept)
    }
  }
}
