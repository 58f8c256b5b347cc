// Decides whose energy pays for what. The emergency reserve is kept here, outside the ledger, so no
// tap or drain can reach it.
//
// The scheduler can only spend through this module, so what holds here holds whatever it does.
// radio.stet has the part that pays for the radio.
part radio

import ./ledger { Ledger }
import ./units { Energy, Millis, Period, Power }
import ./waiters { Waiter, Waiters }

// Where a task's energy comes from. It's fixed when the task is added.
pub type Account = emergency | reserve(Size)

pub data Bill { account: Account, spent: Energy = 0 }

pub spec data Count { times: Int = 0 }

pub type Accounts {
  pub readonly charge: Energy,     // What there was in all, at the start.
  pub readonly set_aside: Energy,  // The part of it that was put in the emergency reserve.
  pub readonly ledger: Ledger,
  pub readonly emergency: Energy,
  pub readonly spent: Energy = 0,
  pub readonly bills: List<Bill> = [],  // There's one for each task.
  // For each reserve, the ordinary energy that its tasks must leave for others.
  pub readonly floors: List<Energy> = [],
  pub readonly radio: Radio,
  pub readonly radio_started_at: Millis? = none,
  waiters: Waiters = Waiters.new(),
  // How often each reserve has stopped being cut off.
  pub readonly restores: ProofOnly<List<Count>> = proof_only([]),
  pub readonly starts: ProofOnly<Count> = proof_only(Count {}),  // Each of them was paid for.
  // For each task, whether `is_holding_up_radio` was ever noted of its latest job.
  hold_ups: ProofOnly<List<Bool>> = proof_only([]),
}
  claim @spent + @emergency + @ledger.held() == @charge
  claim @spent == @bills.sum(bill => bill.spent)
  // All that has left the emergency reserve was spent by emergency tasks.
  claim @emergency + @bills.sum(bill => if bill.account is :emergency { bill.spent } else { 0 })
    == @set_aside
  // All that was withdrawn from a reserve was billed to its own tasks, and nothing else was.
  claim every id: Size { @ledger.withdrawn(id) == billed_to(@bills, id) }
  claim @floors.size == @restores.size == @ledger.modes().size
  claim every id, floor in @floors {
    if @ledger.exact_is_cut_off(id) { @ledger.held() < floor }
  }
  claim @waiters.ordinary.size == @ledger.pooled_count()
  claim every id: Int {
    @waiters.floors.of(id)
      == if @ledger.modes().get(id) is some(:pooled(_)) { @floors[id] } else { 0 }
  }
  claim if @waiters.emergency is some(waiter) {
    waiter.task < @bills.size
      and @bills[waiter.task].account is :emergency
      and waiter.cost <= @emergency
  }
  claim @waiters.task_count() == @hold_ups.size == @bills.size
  // Each waiter's reserve keeps back the cost of its message, and has no other waiter.
  claim every waiter in @waiters.ordinary {
    waiter.task < @bills.size
      and @bills[waiter.task].account is :reserve(id)
      and @ledger.modes().get(id) == :pooled(waiter.cost)
  }
  claim every seat, waiter in @waiters.ordinary {
    every earlier in 0..seat {
      @bills[@waiters.ordinary[earlier].task].account != @bills[waiter.task].account
    }
  }
  // Nobody waits for a radio that's awake, so nobody pays to start one.
  claim if @radio_started_at is some(start) {
    start <= @ledger.now
      and if @ledger.now < start + @radio.awake_for {
        @waiters.ordinary.size == 0 and @waiters.emergency is none
      }
  }
  // Nothing else wakes the radio.
  claim every pub method except [start_radio] {
    @radio_started_at == old @radio_started_at and @starts == old @starts
  }
  // A task is only said to have held up the radio if it really has.
  claim every pub method {
    every task: Int {
      if @has_held_up_radio(task) {
        (old self).has_held_up_radio(task) or (old self).is_holding_up_radio(task)
      }
    }
  }
  // No task ever moves to another account.
  claim every pub method {
    @bills.size >= old @bills.size
      and every task, bill in old @bills { @bills[task].account == bill.account }
  }

pub fn Accounts.new(
  charge: Energy,
  set_aside: Energy,
  drain_period: Period,
  radio: Radio,
) -> Accounts {
  require set_aside <= charge

  ledger = Ledger.new(charge - set_aside, drain_period)
  Accounts { charge, set_aside, ledger, emergency: set_aside, radio }
}

pub fn Accounts.add_reserve(edit self) -> Size {
  @floors.push(0)
  @restores = proof_only(@restores + [Count {}])
  @waiters.add_reserve()
  @ledger.add_reserve()
}

// Tasks are numbered from 0, in the order that they were added.
pub fn Accounts.add_task(edit self, account: Account) -> Size {
  @bills.push(Bill { account })
  @waiters.add_task()
  @hold_ups = proof_only(@hold_ups + [false])
  @bills.size - 1
}

pub fn Accounts.level(self, account: Account) -> Energy {
  if account is :reserve(id) { @ledger.level(id) } else { @emergency }
}

// What's in the battery and all the ordinary reserves.
pub fn Accounts.ordinary_energy(self) -> Energy {
  claim result == @ledger.held()

  @charge - @spent - @emergency
}

// The most that a reserve's tasks could spend and still leave its floor. It's negative if the
// ordinary energy is already below that.
pub fn Accounts.headroom(self, id: Size) -> Int { @ordinary_energy() - @floors[id] }

// Restores the reserve too, unless the ordinary energy is below its new floor.
pub fn Accounts.set_floor(edit self, id: Size, floor: Energy) {
  if @ledger.is_cut_off(id) and floor <= @ordinary_energy() {
    @ledger.restore(id)
    @restores = proof_only(@restores.with_item_at(id, Count { times: @times_restored(id) + 1 }))
  }

  @floors[id] = floor
  if @ledger.is_pooled(id) { @waiters.set_floor(id, floor) }
}

pub fn Accounts.cut_off(edit self, id: Size) {
  proved require @ledger.held() < @floor_of(:reserve(id))

  @ledger.cut_off(id)
}

pub fn Accounts.rate(self, account: Account) -> Power {
  if account is :reserve(id) { @ledger.rate(id) } else { 0 }
}

pub fn Accounts.set_rate(edit self, id: Size, rate: Power) { @ledger.set_rate(id, rate) }

// A giver that waits for the radio has to keep enough for its message.
pub fn Accounts.give(edit self, from: Size, to: Size, amount: Energy) {
  // Nothing is spent or billed.
  claim @spent == old @spent and @bills == old @bills
  claim @ledger.has_moved_since(old @ledger, from, to, amount)

  @ledger.give(from, to, amount)
}

pub fn Accounts.start_saving(edit self, account: Account) {
  if account is :reserve(id) { @ledger.start_saving(id) }
}

pub fn Accounts.stop_saving(edit self, account: Account) {
  if account is :reserve(id) { @ledger.stop_saving(id) }
}

pub fn Accounts.pass(edit self, time: Millis) { @ledger.pass(time) }

pub fn Accounts.skip_repeats(edit self, time: Millis) { @ledger.skip_repeats(time) }

// Spends energy from a task's own account, which has to hold that much. Every payment is made here,
// and none leaves the ordinary energy below its own reserve's floor.
pub fn Accounts.spend(edit self, task: Size, amount: Energy) {
  require not @is_waiting(@bills[task].account)
  proved require if @bills.get(task)?.account is some(:reserve(id))
      and @floors.get(id) is some(floor) {
    floor <= @ledger.held() - amount
  }

  claim @bills[task].spent == old @bills[task].spent + amount
  claim every other, bill in old @bills { other == task or @bills[other] == bill }
  claim @emergency == old @emergency - if @bills[task].account is :emergency { amount } else { 0 }
  claim @ledger.held() <= (old @ledger).held()
  claim @ledger.pool() == (old @ledger).pool() and @ledger.modes() == (old @ledger).modes()
  claim match @bills[task].account {
    :reserve(id) => @ledger.changed_only(old @ledger, id)
    :emergency => @ledger.changed_only(old @ledger, none)
  }

  match @bills[task].account {
    :reserve(id) => @ledger.withdraw(id, amount)
    :emergency => @emergency -= amount
  }

  @bills[task].spent += amount
  @spent += amount
}

// Claims are written in terms of these definitions, which are never compiled.

// What the tasks that draw on a reserve have spent.
pub spec fn billed_to(bills: [Bill], id: Int) -> Int {
  bills.sum(bill => if bill.account is :reserve(own) and own == id { bill.spent } else { 0 })
}

// The emergency reserve has none.
pub spec fn Accounts.floor_of(self, account: Account) -> Int {
  if account is :reserve(id) { @floors.get(id) else 0 } else { 0 }
}

pub spec fn Accounts.times_restored(self, id: Int) -> Int { @restores.get(id)?.times else 0 }
