// Decides which job is served next, and skips over the time in which nothing can happen.
//
// Each account has a queue of the tasks that have a job, and only the first of them can be served.
// That task is in line for the processor, waiting for the radio, or short of energy. If it's short,
// its reserve has an alarm for when it'll have enough. Alarms go by the flow clock, so they stay
// right when the battery runs dry and the taps pause.
//
// The ordinary energy only ever falls, so a first job whose next payment and floor add up to more
// can't be paid for, and is dropped. A reserve whose floor alone is more is cut off. Both are
// looked into after every payment, by comparing the ordinary energy with the highest such
// threshold.
//
// This file has the calls. advancing.stet moves the queues along, timing.stet lets time pass,
// sending.stet starts the radio, and service.stet has the definitions that the claims use.
part advancing, timing, sending, service, proofs/scheduler

import ./accounts { Account, Accounts }
import ./alarms { Alarms }
import ./backlog { Backlog }
import ./jobs { Compute, Job }
import ./line { Line }
import ./units { Energy, Millis, Power }

// An id means something only to the kernel that returned it.
pub type TaskId { pub readonly index: Size }
pub type ReserveId { pub readonly index: Size }

TaskId is Equal
ReserveId is Equal

pub type Event =
  | finished(TaskId)
  | radio_started
  // A job was dropped. If it's an ordinary one, its next payment and its reserve's floor are more
  // than there is in the battery and all the ordinary reserves. Or else it's a message, and
  // starting the radio would have left less than that floor.
  //
  // If it's an emergency task's, what's left can't pay to finish it. The emergency reserve never
  // refills. A message doesn't wait for ordinary tasks to save more toward the startup either,
  // since that would hold up the other emergency tasks.
  | unaffordable(TaskId)
  // The ordinary energy is now below this reserve's floor.
  | cut_off(ReserveId)

// A task has one job at a time.
pub data Busy { task: TaskId }

Busy is Shown {
  fn text(self) -> Text { "task {@task.index} already has a job" }
}

pub type Scheduler {
  pub readonly accounts: Accounts,
  backlog: Backlog = Backlog.new(),
  line: Line = Line.new(),
  alarms: Alarms = Alarms.new(),  // There's one for each reserve.
  events: Deque<Event> = Deque(),
  // What `next_event` has returned.
  pub readonly delivered: ProofOnly<List<Event>> = proof_only([]),
}
  claim @backlog.jobs.size == @accounts.bills.size == @backlog.queues.homes.size
  // A task is in its own account's queue if it has a job, and otherwise in none.
  claim every task, job in @backlog.jobs {
    if job is none {
      @backlog.queues.homes[task] is none
    } else {
      @backlog.is_in(@accounts.bills[task].account, task)
    }
  }
  claim every job in @backlog.jobs {
    if job is some(:compute(work)) { work.time > 0 }
  }
  // A task that's in line is first in its queue, and has a compute job.
  claim every task: Int {
    if @line.holds(task) {
      @backlog.jobs.get(task) is some(some(:compute(_)))
        and @backlog.head(@accounts.bills[task].account) == task
    }
  }
  // Only a reserve with a job keeps its expired energy.
  claim every id, mode in @accounts.ledger.modes() {
    mode is :idle or @backlog.head(:reserve(id)) is not none
  }
  // A task that waits for the radio is first in its queue, and keeps back just what its message
  // costs.
  claim every task, job in @backlog.jobs {
    if @accounts.waiting_cost(task) is some(kept) {
      job is some(:send(cost))
        and cost == kept
        and @backlog.head(@accounts.bills[task].account) == task
    }
  }
  // No other reserve offers the radio anything.
  claim every id, mode in @accounts.ledger.modes() {
    if mode is :pooled(_) {
      @backlog.head(:reserve(id)) is some(task) and @accounts.waiting_cost(task) is not none
    }
  }
  // No first job is missing from the thresholds, and nor is the floor of a reserve that isn't cut
  // off.
  claim every task, job in @backlog.jobs {
    if @accounts.bills[task].account is :reserve(id) and @backlog.head(:reserve(id)) == task {
      next_payment(job) + @accounts.floor_of(:reserve(id)) <= @backlog.thresholds.of(id)
    }
  }
  claim every id, floor in @accounts.floors {
    @accounts.ledger.exact_is_cut_off(id) or floor <= @backlog.thresholds.of(id)
  }
  // Each `radio_started` event stands for one start, and each start has one.
  claim @count_events(:radio_started) == @accounts.starts.times
  // Each `cut_off` event stands for one time that its reserve became cut off, and each time has
  // one.
  claim every id: ReserveId {
    @count_events(:cut_off(id))
      == @accounts.times_restored(id.index) + Int(@accounts.ledger.exact_is_cut_off(id.index))
  }
  claim every pub method {
    if (old self).can_finish_emergency_job() { @can_finish_emergency_job() }
  }
  claim every pub method {
    if (old self).meets_every_threshold() { @meets_every_threshold() }
  }
  claim every pub method except [submit, cancel] { @has_served_since(old self) }
  claim every pub method { @has_radio_for_messages_since(old self) }
  claim every pub method except [next_event] { @is_same_moment(old self) }

pub fn Scheduler.new(take accounts: Accounts) -> Scheduler {
  proved require accounts.bills.is_empty() and accounts.ledger.modes().is_empty()
  proved require accounts.starts.times == 0

  Scheduler { accounts }
}

pub fn Scheduler.add_reserve(edit self) -> ReserveId {
  @backlog.add_reserve()
  @alarms.add_owner()
  ReserveId { index: @accounts.add_reserve() }
}

pub fn Scheduler.add_task(edit self, account: Account) -> TaskId {
  @backlog.add_task()
  @line.add_task()
  TaskId { index: @accounts.add_task(account) }
}

pub fn Scheduler.job(self, task: TaskId) -> Job? { @backlog.jobs[task.index] }

pub fn Scheduler.set_rate(edit self, id: Size, rate: Power) {
  @accounts.set_rate(id, rate)
  @retry_if_short(id)
}

pub fn Scheduler.give(edit self, from: Size, to: Size, amount: Energy) {
  claim @accounts.ledger.has_passed_on_inflow(old @accounts.ledger, from, to, amount)

  // The giver only loses its place, for the processor or the radio, if it can no longer pay.
  if @backlog.first(:reserve(from)) is some(task) {
    left = @accounts.ledger.level(from) - amount
    if @backlog.queued_job(task).next_payment() > left { @interrupt(:reserve(from)) }
  }

  @accounts.give(from, to, amount)
  @retry_if_short(from)
  @retry_if_short(to)
}

pub fn Scheduler.set_floor(edit self, id: Size, floor: Energy) {
  claim @accounts.floors == (old @accounts.floors).with_item_at(id, floor)
  claim every other: Size {
    before = old @accounts
    is_restored =
      other == id and before.ledger.exact_is_cut_off(id) and floor <= before.ledger.held()
    @accounts.times_restored(other) == before.times_restored(other) + Int(is_restored)
  }

  @accounts.set_floor(id, floor)
  @backlog.update_threshold(@accounts, :reserve(id))
  @enforce_thresholds()
}

pub fn Scheduler.submit(edit self, task: TaskId, job: Job) fails Busy {
  claim if succeeds { @has_served_since_change(old self, task.index, job) }
  claim if succeeds { not @accounts.has_held_up_radio(task.index) }
  claim if fails { identical(self, old self) }
  claim if job is :send(_) and @has_finished_since(old self, task.index) { @is_radio_on() }

  if @backlog.jobs[task.index] is not none { fail Busy { task } }
  @accounts.forget_hold_up(task.index)
  if job is :compute(work) and work.time == 0 { return @events.push_back(:finished(task)) }

  account = @accounts.bills[task.index].account
  @backlog.push(@accounts, task.index, job)
  if @backlog.first(account) == task.index {
    @accounts.start_saving(account)
    @advance_and_enforce(account)
  }
}

pub fn Scheduler.cancel(edit self, task: TaskId) -> Bool {
  claim @has_served_since_change(old self, task.index, none)

  if @backlog.jobs[task.index] is none { return false }
  account = @accounts.bills[task.index].account
  if @backlog.first(account) != task.index {
    @end_job(task.index)
    return true
  }

  @interrupt(account)
  @abandon(task.index)
  @advance_and_enforce(account)
  true
}

pub fn Scheduler.next_event(edit self, deadline: Int) -> Event? {
  proved require @can_finish_emergency_job() and @meets_every_threshold()
  claim if (old self).has_events() { @is_same_moment(old self) }
  claim @has_kept_deadline(old self, deadline)
  claim @delivered == old @delivered + if result is some(event) { [event] } else { [] }
  claim if result is none { @accounts.ledger.now >= deadline and @is_caught_up() }

  while @events.is_empty() {
    invariant @can_finish_emergency_job() and @has_served_since(old self)
    invariant @has_radio_for_messages_since(old self) and @has_kept_deadline(old self, deadline)

    if @accounts.can_start_radio() {
      @judge_start()
    } else if @accounts.is_waiting(:emergency) {
      @drop_waiting_message(@waiting_task(:emergency))
    } else if @accounts.ledger.now >= deadline {
      return none
    } else if @line.first() is some(task) {
      @run(task, deadline)
    } else {
      @rest(deadline)
    }

    @wake()
  }

  event = try @events.pop_front()
  @delivered = proof_only(@delivered + [event])
  event
}
