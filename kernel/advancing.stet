// Moves each account's queue along as far as it can go without any time passing.
part of scheduler

// Finds what an account has to wait for next. On the way, it drops any of its jobs that can't be
// paid for, and sends any messages that needn't wait. The account mustn't be waiting for anything
// yet, unless its first job is one to drop.
fn Scheduler.advance_queue(edit self, account: Account) {
  claim if account is :emergency or (old self).can_finish_emergency_job() {
    @can_finish_emergency_job()
  }

  claim @has_served_since(old self) and @has_radio_for_messages_since(old self)
  claim @is_same_moment(old self)

  while @backlog.first(account) is some(task) {
    // Each pass sends or drops one job, by the rules.
    invariant @has_served_since(old self) and @has_radio_for_messages_since(old self)
    invariant if account is not :emergency and (old self).can_finish_emergency_job() {
      @can_finish_emergency_job()
    }

    prove @accounts.bills[task].account == account
    job = @backlog.queued_job(task)
    missing = job.next_payment() - @accounts.level(account)
    is_unaffordable = match account {
      :emergency => job.cost_to_finish() > @accounts.emergency
      // With no floor, a job that its own reserve can pay for fits. Skipping the sum is faster.
      :reserve(id) =>
        (missing > 0 or @accounts.floors[id] > 0) and job.next_payment() > @accounts.headroom(id)
    }

    if is_unaffordable {
      @interrupt(account)
      @drop_unaffordable(task)
      continue
    }

    if missing > 0 {
      if account is :reserve(id) and @reading_after(missing, @accounts.rate(account)) is some(due) {
        @alarms.set(id, due)
      }

      return
    }

    :send(cost) = job else return @line.push(task)
    if not @accounts.is_radio_awake() { return @accounts.start_waiting(task, cost) }
    @accounts.spend(task, cost)
    @finish(task)
  }
}

// Advances an account's queue, and then deals with any reserves that its messages have left too
// little for.
fn Scheduler.advance_and_enforce(edit self, account: Account) {
  claim @meets_every_threshold()
  claim if account is :emergency or (old self).can_finish_emergency_job() {
    @can_finish_emergency_job()
  }

  claim @has_served_since(old self) and @has_radio_for_messages_since(old self)
  claim @is_same_moment(old self)

  @advance_queue(account)
  @enforce_thresholds()
}

// A reserve's level or rate has changed. If it was short, it may now have enough, or will have at
// another time.
fn Scheduler.retry_if_short(edit self, id: Size) {
  task = @backlog.first(:reserve(id)) else return
  if @line.has(task) or @accounts.is_waiting(:reserve(id)) { return }
  @alarms.clear(id)
  @advance_and_enforce(:reserve(id))
}

// Turns to the reserves that were short of energy, and now either have enough or never will.
inline fn Scheduler.wake(edit self) {
  proved require @can_finish_emergency_job()
  claim @can_finish_emergency_job() and @meets_every_threshold()
  claim @has_served_since(old self) and @has_radio_for_messages_since(old self)
  claim @is_same_moment(old self)

  @enforce_thresholds()
  while @alarms.take_due(@accounts.ledger.flowed()) is some(id) {
    invariant @has_served_since(old self) and @has_radio_for_messages_since(old self)

    @advance_and_enforce(:reserve(id))
  }
}

// Drops jobs and cuts off reserves until the ordinary energy meets every threshold. The task behind
// a dropped job may send a message, and leave too little for others in turn.
inline fn Scheduler.enforce_thresholds(edit self) {
  claim @meets_every_threshold()
  claim if (old self).can_finish_emergency_job() { @can_finish_emergency_job() }
  claim @has_served_since(old self) and @has_radio_for_messages_since(old self)
  claim @is_same_moment(old self)

  while @backlog.thresholds.highest() > @accounts.ordinary_energy() {
    invariant @has_served_since(old self) and @has_radio_for_messages_since(old self)

    for id in @backlog.thresholds.above(@accounts.ordinary_energy()) {
      @advance_queue(:reserve(id))
      @cut_off_if_below_floor(id)
    }
  }
}

fn Scheduler.cut_off_if_below_floor(edit self, id: Size) {
  claim if (old self).can_finish_emergency_job() { @can_finish_emergency_job() }
  claim @has_served_since(old self) and @has_radio_for_messages_since(old self)
  claim @is_same_moment(old self)

  if @accounts.headroom(id) >= 0 or @accounts.ledger.is_cut_off(id) { return }
  @accounts.cut_off(id)
  @backlog.update_threshold(@accounts, :reserve(id))
  @events.push_back(:cut_off(ReserveId { index: id }))
}

// Has an account stop waiting, whether for the processor, the radio or energy.
fn Scheduler.interrupt(edit self, account: Account) {
  claim if @backlog.head(account) is some(task) {
    @accounts.waiting_cost(task) is none and not @line.holds(task)
  }

  claim @accounts.ledger.held() == (old @accounts.ledger).held()
  claim @has_served_since(old self) and @is_same_moment(old self)

  task = @backlog.first(account) else return
  if @line.has(task) { @line.remove(task) }
  if @accounts.is_waiting(account) { @accounts.stop_waiting(task) }
  if account is :reserve(id) { @alarms.clear(id) }
}

fn Scheduler.finish(edit self, task: Size) {
  proved require @accounts.waiting_cost(task) is none and not @line.holds(task)
  claim @ended_only(old self, task)
  claim @events.items() == (old @events).items() + [:finished(TaskId { index: task })]

  @end_job(task)
  @events.push_back(:finished(TaskId { index: task }))
}

fn Scheduler.drop_unaffordable(edit self, task: Size) {
  proved require @accounts.waiting_cost(task) is none and not @line.holds(task)
  proved require @is_beyond_emergency_reserve(task)
    or @is_beyond_ordinary_energy(task)
    or @may_be_dropped_for_start(task)
  claim @ended_only(old self, task)
  claim @events.items() == (old @events).items() + [:unaffordable(TaskId { index: task })]
  claim @has_served_since(old self)

  prove if @backlog.jobs[task] is some(job) { next_payment(job) <= full_cost(job) }
  @abandon(task)
  @events.push_back(:unaffordable(TaskId { index: task }))
}

// Ends a job that's first in its queue, and won't be finished. What was kept for it mustn't pass to
// the next, or a job that's canceled or dropped would be a way to hoard.
fn Scheduler.abandon(edit self, task: Size) {
  proved require @accounts.waiting_cost(task) is none and not @line.holds(task)
  claim @ended_only(old self, task)

  account = @accounts.bills[task].account
  @end_job(task)
  if @backlog.first(account) is not none {
    @accounts.stop_saving(account)
    @accounts.start_saving(account)
  }
}

fn Scheduler.end_job(edit self, task: Size) {
  proved require @accounts.waiting_cost(task) is none and not @line.holds(task)
  claim @ended_only(old self, task)

  account = @accounts.bills[task].account
  @backlog.remove(@accounts, task)
  if @backlog.first(account) is none { @accounts.stop_saving(account) }
}
