// The jobs that haven't ended. Each account has a queue of the tasks that have one.
//
// Each reserve also has a threshold, which is the least ordinary energy at which it can stay as it
// is. With less, it loses its first job, or is cut off if it has none.
import ./accounts { Account, Accounts }
import ./jobs { Job }
import ./queues { Queues }
import ./ranking { Amount, Ranking }

// Its claims are on Scheduler, since they compare it with the accounts.
pub type Backlog {
  pub readonly jobs: List<Job?> = [],  // There's one for each task.
  pub readonly queues: Queues,
  pub readonly thresholds: Ranking = Ranking.new(),
}

const emergency_queue = 0

// The number of an account's queue.
fn queue_of(account: Account) -> Size {
  if account is :reserve(id) { id + 1 } else { emergency_queue }
}

// It has the emergency account's queue from the start.
pub fn Backlog.new() -> Backlog {
  var queues = Queues.new()
  queues.add_queue()
  Backlog { queues }
}

pub fn Backlog.add_reserve(edit self) {
  @queues.add_queue()
  @thresholds.add_owner()
}

pub fn Backlog.add_task(edit self) {
  @queues.add_item()
  @jobs.push(none)
}

// The task whose turn it is in an account, or none if no task there has a job.
pub fn Backlog.first(self, account: Account) -> Size? { @queues.first(queue_of(account)) }

pub fn Backlog.queued_job(self, task: Size) -> Job {
  @jobs[task] else panic("a task that's queued has a job")
}

// Whether a task is the only one in its account that has a job.
pub fn Backlog.is_alone(self, task: Size) -> Bool { @queues.is_alone(task) }

// Gives a task a job, at the back of its account's queue.
pub fn Backlog.push(edit self, accounts: Accounts, task: Size, job: Job) {
  account = accounts.bills[task].account
  @jobs[task] = job
  @queues.push(queue_of(account), task)
  if @is_alone(task) { @update_threshold(accounts, account) }
}

// Leaves an account's first task with the rest of its job, at the back of the queue.
pub fn Backlog.end_turn(edit self, accounts: Accounts, task: Size, rest: Job) {
  @jobs[task] = rest
  if @is_alone(task) { return }
  account = accounts.bills[task].account
  @queues.rotate(queue_of(account))
  @update_threshold(accounts, account)
}

pub fn Backlog.remove(edit self, accounts: Accounts, task: Size) {
  proved require if accounts.bills.get(task) is some(bill)
      and @queues.homes.get(task) is some(some(_)) {
    @is_in(bill.account, task)
  }

  account = accounts.bills[task].account
  @jobs[task] = none
  @queues.remove(queue_of(account), task)
  @update_threshold(accounts, account)
}

// The calls above do this themselves. It's also needed when a reserve's floor is set, or it's cut
// off. The emergency account has no threshold.
pub fn Backlog.update_threshold(edit self, accounts: Accounts, account: Account) {
  if account is :reserve(id) { @thresholds.set(id, @threshold(accounts, id)) }
}

fn Backlog.threshold(self, accounts: Accounts, id: Size) -> Amount {
  floor = Amount(accounts.floors[id])
  task = @first(:reserve(id)) else return if accounts.ledger.is_cut_off(id) { 0 } else { floor }
  floor + Amount(@queued_job(task).next_payment())
}

// Claims are written in terms of these definitions, which are never compiled.

spec fn exact_queue(account: Account) -> Int {
  if account is :reserve(id) { id + 1 } else { emergency_queue }
}

// An account's first task, or none if it has none or there's no such account.
pub spec fn Backlog.head(self, account: Account) -> Int? { @queues.head(exact_queue(account)) }

pub spec fn Backlog.is_in(self, account: Account, task: Int) -> Bool {
  @queues.is_in(exact_queue(account), task)
}

// Every account but this one has the first task that it did.
pub spec fn Backlog.changed_only(self, before: Backlog, account: Account) -> Bool {
  @queues.changed_only(before.queues, exact_queue(account))
}
