// Decides whose energy pays for what. The emergency reserve is kept here, outside the ledger, so no
// tap or drain can reach it.
//
// The scheduler can only spend through this module, so what holds here holds whatever it does.
import ./ledger { Ledger }
import ./units { Energy, Millis, Period, Power }
import ./waiters { Waiter, Waiters }

// Where a task's energy comes from. It's fixed when the task is added.
pub type Account = emergency | reserve(Size)

pub data Bill { account: Account, spent: Energy = 0 }

pub data Radio {
  startup_cost: Energy,
  // How long it stays awake after it starts. The startup cost pays for all of that time.
  awake_for: Millis,
}

pub spec data Count { times: Int = 0 }

pub type Accounts {
  pub readonly charge: Energy,     // What there was in all, at the start.
  pub readonly set_aside: Energy,  // The part of it that was put in the emergency reserve.
  pub readonly ledger: Ledger,
  pub readonly emergency: Energy,
  pub readonly spent: Energy = 0,
  pub readonly bills: List<Bill> = [],  // There's one for each task.
  // For each reserve, the ordinary energy that its tasks must leave for others.
  pub readonly floors: List<Energy> = [],
  pub readonly radio: Radio,
  pub readonly radio_started_at: Millis? = none,
  waiters: Waiters = Waiters.new(),
  // How often each reserve has stopped being cut off.
  pub readonly restores: ProofOnly<List<Count>> = proof_only([]),
  pub readonly starts: ProofOnly<Count> = proof_only(Count {}),  // Each of them was paid for.
  // For each task, whether `is_holding_up_radio` was ever noted of its latest job.
  hold_ups: ProofOnly<List<Bool>> = proof_only([]),
}
  claim @spent + @emergency + @ledger.held() == @charge
  claim @spent == @bills.sum(bill => bill.spent)
  // All that has left the emergency reserve was spent by emergency tasks.
  claim @emergency + @bills.sum(bill => if bill.account is :emergency { bill.spent } else { 0 })
    == @set_aside
  // All that was withdrawn from a reserve was billed to its own tasks, and nothing else was.
  claim every id: Size { @ledger.withdrawn(id) == billed_to(@bills, id) }
  claim @floors.size == @restores.size == @ledger.modes().size
  claim every id, floor in @floors {
    if @ledger.exact_is_cut_off(id) { @ledger.held() < floor }
  }
  claim @waiters.ordinary.size == @ledger.pooled_count()
  claim every id: Int {
    @waiters.floors.of(id)
      == if @ledger.modes().get(id) is some(:pooled(_)) { @floors[id] } else { 0 }
  }
  claim if @waiters.emergency is some(waiter) {
    waiter.task < @bills.size
      and @bills[waiter.task].account is :emergency
      and waiter.cost <= @emergency
  }
  claim @waiters.task_count() == @hold_ups.size == @bills.size
  // Each waiter's reserve keeps back the cost of its message, and has no other waiter.
  claim every waiter in @waiters.ordinary {
    waiter.task < @bills.size
      and @bills[waiter.task].account is :reserve(id)
      and @ledger.modes().get(id) == :pooled(waiter.cost)
  }
  claim every seat, waiter in @waiters.ordinary {
    every earlier in 0..seat {
      @bills[@waiters.ordinary[earlier].task].account != @bills[waiter.task].account
    }
  }
  // Nobody waits for a radio that's awake, so nobody pays to start one.
  claim if @radio_started_at is some(start) {
    start <= @ledger.now
      and if @ledger.now < start + @radio.awake_for {
        @waiters.ordinary.size == 0 and @waiters.emergency is none
      }
  }
  // Nothing else wakes the radio.
  claim every pub method except [start_radio] {
    @radio_started_at == old @radio_started_at and @starts == old @starts
  }
  // A task is only said to have held up the radio if it really has.
  claim every pub method {
    every task: Int {
      if @has_held_up_radio(task) {
        (old self).has_held_up_radio(task) or (old self).is_holding_up_radio(task)
      }
    }
  }
  // No task ever moves to another account.
  claim every pub method {
    @bills.size >= old @bills.size
      and every task, bill in old @bills { @bills[task].account == bill.account }
  }

// What the tasks that draw on a reserve have spent.
pub spec fn billed_to(bills: [Bill], id: Int) -> Int {
  bills.sum(bill => if bill.account is :reserve(own) and own == id { bill.spent } else { 0 })
}

// What the waiting tasks have, beyond the cost of their own messages.
spec fn Accounts.offers(self) -> Int {
  @ledger.offers() + if @waiters.emergency is some(waiter) { @emergency - waiter.cost } else { 0 }
}

pub spec fn Accounts.is_startup_covered(self) -> Bool {
  (@waiters.ordinary.size > 0 or @waiters.emergency is not none)
    and @offers() >= @radio.startup_cost
}

// The emergency reserve has none.
pub spec fn Accounts.floor_of(self, account: Account) -> Int {
  if account is :reserve(id) { @floors.get(id) else 0 } else { 0 }
}

pub spec fn Accounts.times_restored(self, id: Int) -> Int { @restores.get(id)?.times else 0 }

// The ordinary energy, less the waiting ordinary messages and their part of a startup.
spec fn Accounts.left_after_start(self) -> Int {
  @ledger.held()
    - @waiters.ordinary.sum(waiter => waiter.cost)
    - min(@radio.startup_cost, @ledger.offers())
}

pub spec fn Accounts.can_start_within_floors(self) -> Bool {
  every waiter in @waiters.ordinary {
    @floor_of(@bills[waiter.task].account) <= @left_after_start()
  }
}

// The task is waiting, and the startup is covered. But starting would leave less than its reserve's
// floor, and no waiting reserve has a higher one.
pub spec fn Accounts.is_holding_up_radio(self, task: Int) -> Bool {
  bill = @bills.get(task) else return false
  :reserve(id) = bill.account else return false
  @waiting_cost(task) is not none and @is_startup_covered() and @is_highest_broken_floor(id)
}

spec fn Accounts.is_highest_broken_floor(self, id: Size) -> Bool {
  @floor_of(:reserve(id)) > max(@left_after_start(), 0) and every waiter in @waiters.ordinary {
    @floor_of(@bills[waiter.task].account) <= @floor_of(:reserve(id))
  }
}

pub spec fn Accounts.has_held_up_radio(self, task: Int) -> Bool { @hold_ups.get(task) else false }

// The cost of the message that a task waits to send, or none if it isn't waiting.
pub spec fn Accounts.waiting_cost(self, task: Int) -> Int? { @waiters.cost_of(task) }

// Every task but this one waits just as it did.
pub spec fn Accounts.others_wait_as_in(self, before: Accounts, task: Int) -> Bool {
  every other in 0..@bills.size {
    other == task or @waiting_cost(other) == before.waiting_cost(other)
  }
}

pub fn Accounts.new(
  charge: Energy,
  set_aside: Energy,
  drain_period: Period,
  radio: Radio,
) -> Accounts {
  require set_aside <= charge

  ledger = Ledger.new(charge - set_aside, drain_period)
  Accounts { charge, set_aside, ledger, emergency: set_aside, radio }
}

pub fn Accounts.add_reserve(edit self) -> Size {
  @floors.push(0)
  @restores = proof_only(@restores + [Count {}])
  @waiters.add_reserve()
  @ledger.add_reserve()
}

// Tasks are numbered from 0, in the order that they were added.
pub fn Accounts.add_task(edit self, account: Account) -> Size {
  @bills.push(Bill { account })
  @waiters.add_task()
  @hold_ups = proof_only(@hold_ups + [false])
  @bills.size - 1
}

pub fn Accounts.level(self, account: Account) -> Energy {
  if account is :reserve(id) { @ledger.level(id) } else { @emergency }
}

// What's in the battery and all the ordinary reserves.
pub fn Accounts.ordinary_energy(self) -> Energy {
  claim result == @ledger.held()

  @charge - @spent - @emergency
}

// The most that a reserve's tasks could spend and still leave its floor. It's negative if the
// ordinary energy is already below that.
pub fn Accounts.headroom(self, id: Size) -> Int { @ordinary_energy() - @floors[id] }

// Restores the reserve too, unless the ordinary energy is below its new floor.
pub fn Accounts.set_floor(edit self, id: Size, floor: Energy) {
  if @ledger.is_cut_off(id) and floor <= @ordinary_energy() {
    @ledger.restore(id)
    @restores = proof_only(@restores.with_item_at(id, Count { times: @times_restored(id) + 1 }))
  }

  @floors[id] = floor
  if @ledger.is_pooled(id) { @waiters.set_floor(id, floor) }
}

pub fn Accounts.cut_off(edit self, id: Size) {
  proved require @ledger.held() < @floor_of(:reserve(id))

  @ledger.cut_off(id)
}

pub fn Accounts.rate(self, account: Account) -> Power {
  if account is :reserve(id) { @ledger.rate(id) } else { 0 }
}

pub fn Accounts.set_rate(edit self, id: Size, rate: Power) { @ledger.set_rate(id, rate) }

// A giver that waits for the radio has to keep enough for its message.
pub fn Accounts.give(edit self, from: Size, to: Size, amount: Energy) {
  // Nothing is spent or billed.
  claim @spent == old @spent and @bills == old @bills
  claim @ledger.has_moved_since(old @ledger, from, to, amount)

  @ledger.give(from, to, amount)
}

pub fn Accounts.start_saving(edit self, account: Account) {
  if account is :reserve(id) { @ledger.start_saving(id) }
}

pub fn Accounts.stop_saving(edit self, account: Account) {
  if account is :reserve(id) { @ledger.stop_saving(id) }
}

pub fn Accounts.pass(edit self, time: Millis) { @ledger.pass(time) }

pub fn Accounts.skip_repeats(edit self, time: Millis) { @ledger.skip_repeats(time) }

// Spends energy from a task's own account, which has to hold that much. Every payment is made here,
// and none leaves the ordinary energy below its own reserve's floor.
pub fn Accounts.spend(edit self, task: Size, amount: Energy) {
  require not @is_waiting(@bills[task].account)
  proved require if @bills.get(task)?.account is some(:reserve(id))
      and @floors.get(id) is some(floor) {
    floor <= @ledger.held() - amount
  }

  claim @bills[task].spent == old @bills[task].spent + amount
  claim every other, bill in old @bills { other == task or @bills[other] == bill }
  claim @emergency == old @emergency - if @bills[task].account is :emergency { amount } else { 0 }
  claim @ledger.held() <= (old @ledger).held()
  claim @ledger.pool() == (old @ledger).pool() and @ledger.modes() == (old @ledger).modes()
  claim match @bills[task].account {
    :reserve(id) => @ledger.changed_only(old @ledger, id)
    :emergency => @ledger.changed_only(old @ledger, none)
  }

  match @bills[task].account {
    :reserve(id) => @ledger.withdraw(id, amount)
    :emergency => @emergency -= amount
  }

  @bills[task].spent += amount
  @spent += amount
}

pub fn Accounts.is_radio_awake(self) -> Bool {
  @radio_started_at is some(start) and @ledger.now - start < @radio.awake_for
}

// Whether one of an account's tasks waits for the radio. Only one can at a time.
pub fn Accounts.is_waiting(self, account: Account) -> Bool {
  if account is :reserve(id) { @ledger.is_pooled(id) } else { @waiters.emergency is not none }
}

// Has a task offer the radio all that its account holds beyond the cost of its own message.
pub fn Accounts.start_waiting(edit self, task: Size, cost: Energy) {
  require not @is_waiting(@bills[task].account), cost <= @level(@bills[task].account)
  proved require not @is_radio_awake()
  claim @waiting_cost(task) == cost and @others_wait_as_in(old self, task)
  claim every id, mode in @ledger.modes() {
    @bills[task].account == :reserve(id) or (old @ledger).modes().get(id) == mode
  }

  if @bills[task].account is :reserve(id) {
    @ledger.join_pool(id, cost)
    @waiters.add(Waiter { task, cost }, id, @floors[id])
  } else {
    @waiters.set_emergency(Waiter { task, cost })
  }
}

// Undoes `start_waiting`. Returns what that takes out of the ordinary reserves' pool.
pub fn Accounts.stop_waiting(edit self, task: Size) -> ignorable Energy {
  proved require @waiting_cost(task) is not none
  claim @waiting_cost(task) is none and @others_wait_as_in(old self, task)
  claim @ledger.pool() == (old @ledger).pool() - result and @ledger.held() == (old @ledger).held()
  claim @ledger.changed_only_pool(old @ledger)

  if @bills[task].account is :reserve(id) {
    @waiters.remove(task, id)
    @ledger.leave_pool(id)
  } else {
    @waiters.set_emergency(none)
    0
  }
}

// What the waiting tasks together offer toward the radio's startup.
pub fn Accounts.pooled(self) -> Energy {
  @ledger.pool() + if @waiters.emergency is some(waiter) { @emergency - waiter.cost } else { 0 }
}

pub inline fn Accounts.can_start_radio(self) -> Bool {
  claim result == @is_startup_covered()

  not @waiters.is_empty() and @pooled() >= @radio.startup_cost
}

// Whether starting now, and sending all the waiting messages, would leave the ordinary energy below
// the floor of a reserve that waits.
pub fn Accounts.would_start_break_a_floor(self) -> Bool {
  claim result or @can_start_within_floors()

  left = @ordinary_energy() - @waiters.ordinary_costs - min(@radio.startup_cost, @ledger.pool())
  left < @waiters.floors.highest()
}

// The waiting reserves that have the highest floor.
pub fn Accounts.waiting_with_highest_floor(self) -> List<Size> {
  proved require @would_start_break_a_floor()
  claim every id in result { @is_highest_broken_floor(id) }
  claim every id in result { @ledger.modes().get(id) is some(:pooled(_)) }

  @waiters.floors.above(Int(@waiters.floors.highest() - 1))
}

// Remembers, for the proofs alone, which tasks are holding up the radio. They're dropped together,
// so by the second one's turn a start may no longer be covered, or break its floor.
pub fn Accounts.note_hold_ups(edit self) {
  claim every task: Int {
    @has_held_up_radio(task)
      == ((old self).has_held_up_radio(task) or (old self).is_holding_up_radio(task))
  }

  @hold_ups = proof_only(
    range_list(0, @bills.size).map(task => @hold_ups[task] or @is_holding_up_radio(task))
  )
}

// A new job starts with a clean record.
pub fn Accounts.forget_hold_up(edit self, task: Size) {
  require task < @bills.size

  @hold_ups = proof_only(@hold_ups.with_item_at(task, false))
}

// Starts the radio, and charges each waiting task for its message and its share of the startup.
// Returns those tasks.
//
// Ordinary tasks share the startup in proportion to what they offer. The emergency reserve only
// pays what they can't.
pub fn Accounts.start_radio(edit self) -> List<Size> {
  proved require @is_startup_covered() and @can_start_within_floors()

  // Together, the senders leave the floor of each of them.
  claim every waiter in old @waiters.ordinary {
    @floor_of(@bills[waiter.task].account) <= @ledger.held()
  }

  // The startup is paid for in full, and only once.
  claim @spent == old @spent + @radio.startup_cost + (old @waiters).message_costs()
  claim @ledger.held() <= (old @ledger).held()
  claim @starts.times == old @starts.times + 1 and @radio_started_at == @ledger.now

  claim if old @waiters.emergency is some(waiter) { result.last() == waiter.task }
  claim every task in 0..@bills.size { @waiting_cost(task) is none }
  claim every mode in @ledger.modes() { mode is not :pooled(_) }

  // The senders are the tasks that were waiting, and each pays for its own message.
  claim every task in result { (old self).waiting_cost(task) is not none }
  claim every task, bill in old @bills {
    billed = @bills[task].spent - bill.spent
    if (old self).waiting_cost(task) is some(cost) {
      result.has(task) and cost <= billed <= cost + @radio.startup_cost
    } else {
      billed == 0
    }
  }

  // Nobody pays who wasn't waiting.
  claim @ledger.changed_only_pool(old @ledger)
  claim old @emergency - @emergency
    == if old @waiters.emergency is some(waiter) {
      waiter.cost + max(@radio.startup_cost - (old @ledger).offers(), 0)
    } else {
      0
    }

  var senders = @waiters.ordinary.map(waiter => waiter.task)
  shortfall = max(@radio.startup_cost - @ledger.pool(), 0)
  var owed = @radio.startup_cost - shortfall
  while @waiters.ordinary.last() is some(waiter) {
    invariant 0 <= owed <= @ledger.pool() and owed <= @radio.startup_cost
    invariant @waiters.ordinary.is_prefix_of(old @waiters.ordinary)
    invariant @waiters.emergency == old @waiters.emergency
    invariant @ledger.changed_only_pool(old @ledger)
    invariant @ledger.held() - owed - @waiters.ordinary_costs == (old self).left_after_start()
    invariant every task, bill in old @bills {
      billed = @bills[task].spent - bill.spent
      if (old self).waiting_cost(task) is some(cost) and @waiting_cost(task) is none {
        cost <= billed <= cost + @radio.startup_cost
      } else {
        billed == 0
      }
    }

    invariant @spent + owed + shortfall + @waiters.message_costs()
      == old @spent + @radio.startup_cost + (old @waiters).message_costs()

    pool = @ledger.pool()
    share = share_of(owed, @stop_waiting(waiter.task), pool)
    @spend(waiter.task, waiter.cost + share)
    owed -= share
  }

  proof @ledger.empty_pool_offers_nothing()
  if @waiters.emergency is some(waiter) {
    @stop_waiting(waiter.task)
    @spend(waiter.task, waiter.cost + shortfall)
    senders.push(waiter.task)
  }

  @radio_started_at = @ledger.now
  @starts = proof_only(Count { times: @starts.times + 1 })
  senders
}

// It rounds up, so the rest of the pool can always cover the rest of what's owed.
fn share_of(owed: Energy, offer: Energy, pool: Energy) -> Energy {
  require owed <= pool, offer <= pool
  claim result <= owed and owed - result <= pool - offer

  if pool == 0 { return 0 }
  owed.mul_div(offer, pool, :ceiling) else panic("a share is no more than the whole")
}
