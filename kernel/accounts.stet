// Decides whose energy pays for what. The emergency reserve is kept here, outside the ledger, so no
// tap or drain can reach it.
//
// The scheduler can only spend through this module, so what holds here holds whatever it does.
import ./ledger { Ledger }
import ./units { Energy, Millis, Period, Power }

// Where a task's energy comes from. It's fixed when the task is added.
pub type Account = emergency | reserve(Size)

pub data Bill { account: Account, spent: Energy = 0 }

pub type Accounts {
  pub readonly ledger: Ledger,
  pub readonly emergency: Energy,
  pub readonly spent: Energy = 0,
  pub readonly bills: List<Bill> = [],  // There's one for each task.
}

pub fn Accounts.new(charge: Energy, set_aside: Energy, drain_period: Period) -> Accounts {
  require set_aside <= charge

  Accounts { ledger: Ledger.new(charge - set_aside, drain_period), emergency: set_aside }
}

pub fn Accounts.add_reserve(edit self) -> Size { @ledger.add_reserve() }

// Tasks are numbered from 0, in the order that they were added.
pub fn Accounts.add_task(edit self, account: Account) -> Size {
  @bills.push(Bill { account })
  @bills.size - 1
}

pub fn Accounts.level(self, account: Account) -> Energy {
  if account is :reserve(id) { @ledger.level(id) } else { @emergency }
}

pub fn Accounts.rate(self, account: Account) -> Power {
  if account is :reserve(id) { @ledger.rate(id) } else { 0 }
}

pub fn Accounts.set_rate(edit self, id: Size, rate: Power) { @ledger.set_rate(id, rate) }

pub fn Accounts.start_saving(edit self, account: Account) {
  if account is :reserve(id) { @ledger.start_saving(id) }
}

pub fn Accounts.stop_saving(edit self, account: Account) {
  if account is :reserve(id) { @ledger.stop_saving(id) }
}

pub fn Accounts.pass(edit self, time: Millis) { @ledger.pass(time) }

// Spends energy from a task's own account, which has to hold that much.
pub fn Accounts.spend(edit self, task: Size, amount: Energy) {
  match @bills[task].account {
    :reserve(id) => @ledger.withdraw(id, amount)
    :emergency => @emergency -= amount
  }

  @bills[task].spent += amount
  @spent += amount
}
