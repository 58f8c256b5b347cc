// Who waits for the radio, when it may start, and who pays for that.
part of accounts

pub data Radio {
  startup_cost: Energy,
  // How long it stays awake after it starts. The startup cost pays for all of that time.
  awake_for: Millis,
}

pub fn Accounts.is_radio_awake(self) -> Bool {
  @radio_started_at is some(start) and @ledger.now - start < @radio.awake_for
}

// Whether one of an account's tasks waits for the radio. Only one can at a time.
pub fn Accounts.is_waiting(self, account: Account) -> Bool {
  if account is :reserve(id) { @ledger.is_pooled(id) } else { @waiters.emergency is not none }
}

// Has a task offer the radio all that its account holds beyond the cost of its own message.
pub fn Accounts.start_waiting(edit self, task: Size, cost: Energy) {
  require not @is_waiting(@bills[task].account), cost <= @level(@bills[task].account)
  proved require not @is_radio_awake()
  claim @waiting_cost(task) == cost and @others_wait_as_in(old self, task)
  claim every id, mode in @ledger.modes() {
    @bills[task].account == :reserve(id) or (old @ledger).modes().get(id) == mode
  }

  if @bills[task].account is :reserve(id) {
    @ledger.join_pool(id, cost)
    @waiters.add(Waiter { task, cost }, id, @floors[id])
  } else {
    @waiters.set_emergency(Waiter { task, cost })
  }
}

// Undoes `start_waiting`. Returns what that takes out of the ordinary reserves' pool.
pub fn Accounts.stop_waiting(edit self, task: Size) -> ignorable Energy {
  proved require @waiting_cost(task) is not none
  claim @waiting_cost(task) is none and @others_wait_as_in(old self, task)
  claim @ledger.pool() == (old @ledger).pool() - result and @ledger.held() == (old @ledger).held()
  claim @ledger.changed_only_pool(old @ledger)

  if @bills[task].account is :reserve(id) {
    @waiters.remove(task, id)
    @ledger.leave_pool(id)
  } else {
    @waiters.set_emergency(none)
    0
  }
}

// What the waiting tasks together offer toward the radio's startup.
pub fn Accounts.pooled(self) -> Energy {
  @ledger.pool() + if @waiters.emergency is some(waiter) { @emergency - waiter.cost } else { 0 }
}

pub inline fn Accounts.can_start_radio(self) -> Bool {
  claim result == @is_startup_covered()

  not @waiters.is_empty() and @pooled() >= @radio.startup_cost
}

// Whether starting now, and sending all the waiting messages, would leave the ordinary energy below
// the floor of a reserve that waits.
pub fn Accounts.would_start_break_a_floor(self) -> Bool {
  claim result or @can_start_within_floors()

  left = @ordinary_energy() - @waiters.ordinary_costs - min(@radio.startup_cost, @ledger.pool())
  left < @waiters.floors.highest()
}

// The waiting reserves that have the highest floor.
pub fn Accounts.waiting_with_highest_floor(self) -> List<Size> {
  proved require @would_start_break_a_floor()
  claim every id in result { @is_highest_broken_floor(id) }
  claim every id in result { @ledger.modes().get(id) is some(:pooled(_)) }

  @waiters.floors.above(Int(@waiters.floors.highest() - 1))
}

// Remembers, for the proofs alone, which tasks are holding up the radio. They're dropped together,
// so by the second one's turn a start may no longer be covered, or break its floor.
pub fn Accounts.note_hold_ups(edit self) {
  claim every task: Int {
    @has_held_up_radio(task)
      == ((old self).has_held_up_radio(task) or (old self).is_holding_up_radio(task))
  }

  @hold_ups = proof_only(
    range_list(0, @bills.size).map(task => @hold_ups[task] or @is_holding_up_radio(task))
  )
}

// A new job starts with a clean record.
pub fn Accounts.forget_hold_up(edit self, task: Size) {
  require task < @bills.size

  @hold_ups = proof_only(@hold_ups.with_item_at(task, false))
}

// Starts the radio, and charges each waiting task for its message and its share of the startup.
// Returns those tasks.
//
// Ordinary tasks share the startup in proportion to what they offer. The emergency reserve only
// pays what they can't.
pub fn Accounts.start_radio(edit self) -> List<Size> {
  proved require @is_startup_covered() and @can_start_within_floors()

  // Together, the senders leave the floor of each of them.
  claim every waiter in old @waiters.ordinary {
    @floor_of(@bills[waiter.task].account) <= @ledger.held()
  }

  // The startup is paid for in full, and only once.
  claim @spent == old @spent + @radio.startup_cost + (old @waiters).message_costs()
  claim @ledger.held() <= (old @ledger).held()
  claim @starts.times == old @starts.times + 1 and @radio_started_at == @ledger.now

  claim if old @waiters.emergency is some(waiter) { result.last() == waiter.task }
  claim every task in 0..@bills.size { @waiting_cost(task) is none }
  claim every mode in @ledger.modes() { mode is not :pooled(_) }

  // The senders are the tasks that were waiting, and each pays for its own message.
  claim every task in result { (old self).waiting_cost(task) is not none }
  claim every task, bill in old @bills {
    billed = @bills[task].spent - bill.spent
    if (old self).waiting_cost(task) is some(cost) {
      result.has(task) and cost <= billed <= cost + @radio.startup_cost
    } else {
      billed == 0
    }
  }

  // Nobody pays who wasn't waiting.
  claim @ledger.changed_only_pool(old @ledger)
  claim old @emergency - @emergency
    == if old @waiters.emergency is some(waiter) {
      waiter.cost + max(@radio.startup_cost - (old @ledger).offers(), 0)
    } else {
      0
    }

  var senders = @waiters.ordinary.map(waiter => waiter.task)
  shortfall = max(@radio.startup_cost - @ledger.pool(), 0)
  var owed = @radio.startup_cost - shortfall
  while @waiters.ordinary.last() is some(waiter) {
    invariant 0 <= owed <= @ledger.pool() and owed <= @radio.startup_cost
    invariant @waiters.ordinary.is_prefix_of(old @waiters.ordinary)
    invariant @waiters.emergency == old @waiters.emergency
    invariant @ledger.changed_only_pool(old @ledger)
    invariant @ledger.held() - owed - @waiters.ordinary_costs == (old self).left_after_start()
    invariant every task, bill in old @bills {
      billed = @bills[task].spent - bill.spent
      if (old self).waiting_cost(task) is some(cost) and @waiting_cost(task) is none {
        cost <= billed <= cost + @radio.startup_cost
      } else {
        billed == 0
      }
    }

    invariant @spent + owed + shortfall + @waiters.message_costs()
      == old @spent + @radio.startup_cost + (old @waiters).message_costs()

    pool = @ledger.pool()
    share = share_of(owed, @stop_waiting(waiter.task), pool)
    @spend(waiter.task, waiter.cost + share)
    owed -= share
  }

  proof @ledger.empty_pool_offers_nothing()
  if @waiters.emergency is some(waiter) {
    @stop_waiting(waiter.task)
    @spend(waiter.task, waiter.cost + shortfall)
    senders.push(waiter.task)
  }

  @radio_started_at = @ledger.now
  @starts = proof_only(Count { times: @starts.times + 1 })
  senders
}

// It rounds up, so the rest of the pool can always cover the rest of what's owed.
fn share_of(owed: Energy, offer: Energy, pool: Energy) -> Energy {
  require owed <= pool, offer <= pool
  claim result <= owed and owed - result <= pool - offer

  if pool == 0 { return 0 }
  owed.mul_div(offer, pool, :ceiling) else panic("a share is no more than the whole")
}

// Claims are written in terms of these definitions, which are never compiled.

// What the waiting tasks have, beyond the cost of their own messages.
spec fn Accounts.offers(self) -> Int {
  @ledger.offers() + if @waiters.emergency is some(waiter) { @emergency - waiter.cost } else { 0 }
}

pub spec fn Accounts.is_startup_covered(self) -> Bool {
  (@waiters.ordinary.size > 0 or @waiters.emergency is not none)
    and @offers() >= @radio.startup_cost
}

// The ordinary energy, less the waiting ordinary messages and their part of a startup.
spec fn Accounts.left_after_start(self) -> Int {
  @ledger.held()
    - @waiters.ordinary.sum(waiter => waiter.cost)
    - min(@radio.startup_cost, @ledger.offers())
}

pub spec fn Accounts.can_start_within_floors(self) -> Bool {
  every waiter in @waiters.ordinary {
    @floor_of(@bills[waiter.task].account) <= @left_after_start()
  }
}

// The task is waiting, and the startup is covered. But starting would leave less than its reserve's
// floor, and no waiting reserve has a higher one.
pub spec fn Accounts.is_holding_up_radio(self, task: Int) -> Bool {
  bill = @bills.get(task) else return false
  :reserve(id) = bill.account else return false
  @waiting_cost(task) is not none and @is_startup_covered() and @is_highest_broken_floor(id)
}

spec fn Accounts.is_highest_broken_floor(self, id: Size) -> Bool {
  @floor_of(:reserve(id)) > max(@left_after_start(), 0) and every waiter in @waiters.ordinary {
    @floor_of(@bills[waiter.task].account) <= @floor_of(:reserve(id))
  }
}

pub spec fn Accounts.has_held_up_radio(self, task: Int) -> Bool { @hold_ups.get(task) else false }

// The cost of the message that a task waits to send, or none if it isn't waiting.
pub spec fn Accounts.waiting_cost(self, task: Int) -> Int? { @waiters.cost_of(task) }

// Every task but this one waits just as it did.
pub spec fn Accounts.others_wait_as_in(self, before: Accounts, task: Int) -> Bool {
  every other in 0..@bills.size {
    other == task or @waiting_cost(other) == before.waiting_cost(other)
  }
}
