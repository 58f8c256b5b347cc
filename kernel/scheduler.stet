// Decides which job is served next, and skips over the time in which nothing can happen.
//
// Each account has a queue of the tasks that have a job, and only the first of them can be served.
// An account with a job is either in line for the processor or short of energy. If it's short, it
// has an alarm for when it'll have enough. Alarms go by the flow clock, so they stay right when the
// battery runs dry and the taps pause.
import ./accounts { Account, Accounts }
import ./alarms { Alarms }
import ./queues { Queues }
import ./units { Energy, Millis, Power }

// An id means something only to the kernel that returned it.
pub type TaskId { pub readonly index: Size }

TaskId is Equal

pub type Event = finished(TaskId)

// Work for the processor, which draws `power` in each millisecond that it runs.
pub data Compute { power: Power, time: Millis }

pub type Job = compute(Compute)

// A task has one job at a time.
pub data Busy { task: TaskId }

Busy is Shown {
  fn text(self) -> Text { "task {@task.index} already has a job" }
}

pub type Scheduler {
  pub readonly accounts: Accounts,
  jobs: List<Job?> = [],         // There's one for each task.
  tasks: Queues = Queues.new(),  // There's a queue of tasks for each slot.
  line: Queues = Queues.new(),   // Its one queue has the slots that can pay for the processor.
  alarms: Alarms = Alarms.new(),
  events: Deque<Event> = Deque(),
}

// The number that stands for an account in the queues and alarms.
fn slot_of(account: Account) -> Size {
  if account is :reserve(id) { id + 1 } else { 0 }
}

// The energy that a job needs before it can go any further.
fn Job.price(self) -> Energy {
  match self {
    :compute(work) => work.power
  }
}

pub fn Scheduler.new(take accounts: Accounts) -> Scheduler {
  var scheduler = Scheduler { accounts }
  scheduler.line.add_queue()
  scheduler.add_slot()  // This one is the emergency reserve's.
  scheduler
}

pub fn Scheduler.add_reserve(edit self) -> Size {
  @add_slot()
  @accounts.add_reserve()
}

fn Scheduler.add_slot(edit self) {
  @tasks.add_queue()
  @line.add_item()
  @alarms.add_owner()
}

pub fn Scheduler.add_task(edit self, account: Account) -> TaskId {
  @tasks.add_item()
  @jobs.push(none)
  TaskId { index: @accounts.add_task(account) }
}

pub fn Scheduler.job(self, task: TaskId) -> Job? { @jobs[task.index] }

pub fn Scheduler.set_rate(edit self, id: Size, rate: Power) {
  @accounts.set_rate(id, rate)
  slot = slot_of(:reserve(id))
  if @line.is_queued(slot) { return }
  @alarms.clear(slot)
  @review(slot)
}

pub fn Scheduler.submit(edit self, task: TaskId, job: Job) fails Busy {
  if @jobs[task.index] is not none { fail Busy { task } }
  if job is :compute(work) and work.time == 0 { return @events.push_back(:finished(task)) }

  account = @accounts.bills[task.index].account
  slot = slot_of(account)
  @jobs[task.index] = job
  @tasks.push(slot, task.index)
  if @tasks.first(slot) == task.index {
    @accounts.start_saving(account)
    @review(slot)
  }
}

pub fn Scheduler.cancel(edit self, task: TaskId) -> Bool {
  if @jobs[task.index] is none { return false }
  account = @accounts.bills[task.index].account
  slot = slot_of(account)
  was_first = @tasks.first(slot) == task.index
  @jobs[task.index] = none
  @tasks.remove(slot, task.index)
  if not was_first { return true }

  if @line.is_queued(slot) { @line.remove(0, slot) }
  @alarms.clear(slot)

  // What was kept for this job mustn't pass to the next, or canceling would be a way to hoard.
  @accounts.stop_saving(account)
  if @tasks.first(slot) is not none { @accounts.start_saving(account) }
  @review(slot)
  true
}

pub fn Scheduler.next_event(edit self, deadline: Int) -> Event? {
  while @events.is_empty() and @accounts.ledger.now < deadline {
    if @line.first(0) is some(slot) { @run(slot) } else { @accounts.pass(@quiet_time(deadline)) }
    while @alarms.take_due(@accounts.ledger.flowed()) is some(slot) { @review(slot) }
  }

  @events.pop_front()
}

// Gives the processor to a slot's first task for a millisecond.
fn Scheduler.run(edit self, slot: Size) {
  task = @tasks.first(slot) else panic("a slot that's in line has a task")
  some(:compute(work)) = @jobs[task] else panic("a slot is only in line for the processor")
  @line.remove(0, slot)
  @accounts.spend(task, work.power)
  @accounts.pass(1)
  if work.time == 1 {
    @finish(task)
  } else {
    @jobs[task] = :compute(Compute { ..work, time: work.time - 1 })
    @tasks.rotate(slot)
  }

  @review(slot)
}

// Finds what a slot has to wait for next. It mustn't be waiting for anything yet.
fn Scheduler.review(edit self, slot: Size) {
  task = @tasks.first(slot) else return
  job = @jobs[task] else panic("a task that's queued has a job")
  account = @accounts.bills[task].account
  missing = job.price() - @accounts.level(account)
  if missing <= 0 {
    @line.push(0, slot)
  } else if @flow_reading_with(missing, @accounts.rate(account)) is some(due) {
    @alarms.set(slot, due)
  }
}

// What the flow clock will read once some missing energy has come in, or none if it never will.
fn Scheduler.flow_reading_with(self, missing: Energy, rate: Power) -> Millis? {
  if rate == 0 { return none }
  @accounts.ledger.flowed().checked_add(missing.ceil_div(rate))
}

// How long it is until the deadline, the next drain or the next alarm.
fn Scheduler.quiet_time(self, deadline: Millis) -> Millis {
  ledger = @accounts.ledger
  time = min(deadline - ledger.now, ledger.left_in_period)
  due = @alarms.earliest() else return time
  wait = due - ledger.flowed()
  if wait < time and ledger.can_flow_for(wait) { wait } else { time }
}

fn Scheduler.finish(edit self, task: Size) {
  account = @accounts.bills[task].account
  @jobs[task] = none
  @tasks.remove(slot_of(account), task)
  if @tasks.first(slot_of(account)) is none { @accounts.stop_saving(account) }
  @events.push_back(:finished(TaskId { index: task }))
}
