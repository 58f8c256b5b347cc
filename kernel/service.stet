// The definitions that the scheduler's claims are written with, which are never compiled. The first
// ones say what may become of a task's job, in terms of what its caller can see: the job, the bill
// and the events.
part of scheduler

// One task, at one moment.
spec data Standing {
  job: Job?,
  spent: Int,
  finishes: Int,  // How many `finished` events it has had.
  drops: Int,     // How many `unaffordable` events it has had.
  is_emergency: Bool,
  floor: Int,
  has_held_up_radio: Bool,  // A start would have broken its floor while its latest job waited.
  emergency: Int,           // What's in the emergency reserve.
  ordinary: Int,            // What's in the battery and all the other reserves.
  starts: Int,              // How often the radio has started.
  now: Int,
}

spec fn Scheduler.standing(self, task: Size) -> Standing {
  require task < @backlog.jobs.size == @accounts.bills.size

  Standing {
    job: @backlog.jobs[task],
    spent: @accounts.bills[task].spent,
    finishes: @count_events(:finished(TaskId { index: task })),
    drops: @count_events(:unaffordable(TaskId { index: task })),
    is_emergency: @accounts.bills[task].account is :emergency,
    floor: @accounts.floor_of(@accounts.bills[task].account),
    has_held_up_radio: @accounts.has_held_up_radio(task),
    emergency: @accounts.emergency,
    ordinary: @accounts.ledger.held(),
    starts: @accounts.starts.times,
    now: @accounts.ledger.now,
  }
}

// How often an event has happened, whether or not the caller has had it yet.
pub spec fn Scheduler.count_events(self, event: Event) -> Int {
  @delivered.count_of(event) + @events.items().count_of(event)
}

spec fn full_cost(job: Job) -> Int {
  match job {
    :compute(work) => work.power * work.time
    :send(cost) => cost
  }
}

spec fn next_payment(job: Job?) -> Int {
  match job {
    some(:compute(work)) => work.power
    some(:send(cost)) => cost
    none => 0
  }
}

spec fn time_needed(job: Job?) -> Int {
  if job is some(:compute(work)) { work.time } else { 0 }
}

spec fn is_rest_of(rest: Job, job: Job) -> Bool {
  if rest is :compute(left) and job is :compute(work) {
    left.power == work.power and left.time <= work.time
  } else {
    rest == job
  }
}

// The rule for a task whose job is neither submitted nor canceled between two moments.
spec fn Standing.follows(self, before: Standing, startup_cost: Int) -> Bool {
  billed = @spent - before.spent
  reports = (@finishes - before.finishes, @drops - before.drops)

  // A task with no job is billed nothing.
  job = before.job else {
    is_same_record = @has_held_up_radio == before.has_held_up_radio
    return @job is none and billed == 0 and reports == (0, 0) and is_same_record
  }

  cost = full_cost(job)
  if billed < 0 { return false }

  // The emergency reserve pays nothing toward a job that it can't pay to finish.
  if @is_emergency and billed > 0 and cost > before.emergency { return false }

  // A compute job gets no further than the time that has passed.
  if reports.1 == 0 and time_needed(job) - time_needed(@job) > @now - before.now { return false }

  // A job that goes on is billed for just the part that's done.
  if @job is some(rest) {
    return reports == (0, 0) and is_rest_of(rest, job) and billed == cost - full_cost(rest)
  }

  // A job that's finished was paid for in full. Only a message pays more, and only if the radio had
  // to be started.
  startup = if job is :send(_) { startup_cost } else { 0 }
  if reports == (1, 0) {
    return billed == cost or (@starts > before.starts and cost <= billed <= cost + startup)
  }

  // Otherwise it was reported as unaffordable, and it really can't be paid for, or it's a message
  // whose floor a start would have broken.
  if reports != (0, 1) or (job is :send(_) and billed > 0) { return false }
  if @is_emergency { return cost + startup - billed > @emergency }
  (next_payment(job) + @floor > @ordinary or (job is :send(_) and @has_held_up_radio))
    and billed + next_payment(job) <= cost
}

// Every task has been served by that rule since an earlier moment.
pub spec fn Scheduler.has_served_since(self, before: Scheduler) -> Bool {
  @has_served_since_change(before, changed: none, job: none)
}

// The same, but the changed task, if there is one, first had its job replaced.
pub spec fn Scheduler.has_served_since_change(
  self,
  before: Scheduler,
  changed: Int?,
  job: Job?,
) -> Bool {
  before.accounts.bills.size
      == before.backlog.jobs.size
      <= @backlog.jobs.size
      == @accounts.bills.size
    and @accounts.radio == before.accounts.radio
    and @accounts.emergency <= before.accounts.emergency
    and @accounts.ledger.held() <= before.accounts.ledger.held()
    and @accounts.starts.times >= before.accounts.starts.times
    and @accounts.ledger.now >= before.accounts.ledger.now
    and every task, bill in before.accounts.bills {
      earlier = before.standing(task)
      @accounts.bills[task].account == bill.account
        and @standing(task).follows(
          if task == changed { Standing { ..earlier, job } } else { earlier },
          @accounts.radio.startup_cost,
        )
    }
}

// The radio is awake, or has started at this very moment. Those differ if `awake_for` is 0.
pub spec fn Scheduler.is_radio_on(self) -> Bool {
  @accounts.radio_started_at is some(start)
    and start <= @accounts.ledger.now < start + max(@accounts.radio.awake_for, 1)
}

pub spec fn Scheduler.has_finished_since(self, before: Scheduler, task: Size) -> Bool {
  event: Event = :finished(TaskId { index: task })
  @count_events(event) > before.count_events(event)
}

// If a task had a message at an earlier moment and has since been told it's finished, the radio is
// on.
pub spec fn Scheduler.has_radio_for_messages_since(self, before: Scheduler) -> Bool {
  every task, job in before.backlog.jobs {
    if job is some(:send(_)) and @has_finished_since(before, task) { @is_radio_on() }
  }
}

// No time has passed, and the radio hasn't started.
pub spec fn Scheduler.is_same_moment(self, before: Scheduler) -> Bool {
  @accounts.ledger.now == before.accounts.ledger.now
    and @accounts.radio_started_at == before.accounts.radio_started_at
}

pub spec fn Scheduler.has_events(self) -> Bool { @events.items().size > 0 }

// Time hasn't gone backward, or moved on past the deadline.
pub spec fn Scheduler.has_kept_deadline(self, before: Scheduler, deadline: Int) -> Bool {
  before.accounts.ledger.now <= @accounts.ledger.now <= max(before.accounts.ledger.now, deadline)
}

// The caller has had every event. No task waits for a startup that's covered, and no emergency task
// waits for the radio at all.
pub spec fn Scheduler.is_caught_up(self) -> Bool {
  not @has_events() and not @accounts.is_startup_covered() and not @accounts.is_waiting(:emergency)
}

// If the emergency task whose turn it is has a compute job, the reserve can pay for all of it.
pub spec fn Scheduler.can_finish_emergency_job(self) -> Bool {
  every task, job in @backlog.jobs {
    if @backlog.head(:emergency) == task and job is some(:compute(work)) {
      work.power * work.time <= @accounts.emergency
    }
  }
}

// The ordinary energy covers the next payment of each job that's first in its reserve, together
// with that reserve's floor. It also covers the floor of each reserve that isn't cut off.
pub spec fn Scheduler.meets_every_threshold(self) -> Bool {
  (every task, job in @backlog.jobs {
    if @accounts.bills[task].account is :reserve(id) and @backlog.head(:reserve(id)) == task {
      next_payment(job) + @accounts.floor_of(:reserve(id)) <= @accounts.ledger.held()
    }
  })
    and every id, floor in @accounts.floors {
      @accounts.ledger.exact_is_cut_off(id) or floor <= @accounts.ledger.held()
    }
}

// Whether any task that draws on this account has a job.
pub spec fn Scheduler.has_job_for(self, account: Account) -> Bool {
  any task, job in @backlog.jobs { job is not none and @accounts.bills[task].account == account }
}

// What the accounts whose first task waits for the radio hold beyond the cost of that task's job.
// Every reserve's number is a Size, but `range_list` doesn't say so.
pub spec fn Scheduler.spare_energy(self) -> Int {
  levels = @accounts.ledger.levels()
  @spare_in(:emergency, @accounts.emergency)
    + range_list(0, levels.size)
      .sum(at => if Size.of(at) is some(id) { @spare_in(:reserve(id), levels[id]) } else { 0 })
}

spec fn Scheduler.spare_in(self, account: Account, level: Int) -> Int {
  task = @backlog.head(account) else return 0
  some(some(:send(cost))) = @backlog.jobs.get(task) else return 0
  if @accounts.waiting_cost(task) is none { 0 } else { level - cost }
}

spec fn Scheduler.has_emergency_task(self, tasks: [Size]) -> Bool {
  any task in tasks {
    @accounts.bills.get(task) is some(bill) and bill.account is :emergency
  }
}

// This ordinary task is first in its reserve, and its next payment plus that reserve's floor is
// more than the ordinary energy.
spec fn Scheduler.is_beyond_ordinary_energy(self, task: Int) -> Bool {
  some(some(job)) = @backlog.jobs.get(task) else return false
  some(:reserve(id)) = @accounts.bills.get(task)?.account else return false
  @backlog.head(:reserve(id)) == task
    and next_payment(job) + @accounts.floor_of(:reserve(id)) > @accounts.ledger.held()
}

// This ordinary task's message was waiting when a start would have broken its floor.
spec fn Scheduler.may_be_dropped_for_start(self, task: Int) -> Bool {
  @accounts.bills.get(task)?.account is some(:reserve(_))
    and @backlog.jobs.get(task) is some(none | some(:send(_)))
    and @accounts.has_held_up_radio(task)
}

// The emergency reserve can't pay for the rest of its task's job. A message only needs a startup
// while the radio is asleep, and then only the part that the waiting ordinary tasks can't cover.
spec fn Scheduler.is_beyond_emergency_reserve(self, task: Int) -> Bool {
  some(some(job)) = @backlog.jobs.get(task) else return false
  some(:emergency) = @accounts.bills.get(task)?.account else return false
  shortfall = max(@accounts.radio.startup_cost - @accounts.ledger.offers(), 0)
  startup = if job is :send(_) and not @accounts.is_radio_awake() { shortfall } else { 0 }
  full_cost(job) + startup > @accounts.emergency
}

// This task's job has ended for nothing more, and no other job or queue has changed.
spec fn Scheduler.ended_only(self, before: Scheduler, task: Int) -> Bool {
  0 <= task < before.backlog.jobs.size
    and before.backlog.jobs[task] is not none
    and @backlog.jobs == before.backlog.jobs.with_item_at(task, none)
    and @accounts.ledger.held() == before.accounts.ledger.held()
    and @backlog.changed_only(before.backlog, before.accounts.bills[task].account)
}
