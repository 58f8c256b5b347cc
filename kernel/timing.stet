// Lets time pass, with or without a task on the processor.
part of scheduler

// Gives the processor to a task for a millisecond. If no other task wants it, this takes all the
// turns that the task would get in a row.
fn Scheduler.run(edit self, task: Size, deadline: Millis) {
  proved require @line.holds(task)
  proved require @can_finish_emergency_job() and @meets_every_threshold()
  claim @can_finish_emergency_job()
  claim @has_served_since(old self) and @has_radio_for_messages_since(old self)
  claim if old @accounts.ledger.now < deadline { @has_kept_deadline(old self, deadline) }

  account = @accounts.bills[task].account
  some(:compute(work)) = @backlog.jobs[task] else panic("a task is only in line for the processor")
  @line.remove(task)

  // The emergency reserve never pays for a millisecond of a job that it can't pay to finish.
  prove if account is :emergency { work.power * work.time <= @accounts.emergency }

  @accounts.spend(task, work.power)

  is_alone = @line.first() is none and @backlog.is_alone(task)
  extra = if is_alone { @extra_turns(task, work, deadline) } else { no_turns }
  if extra.count > 0 {
    @accounts.pass(extra.last_starts_in)
    @accounts.spend(task, work.power * extra.count)
  }

  @accounts.pass(1)
  left = work.time - extra.count - 1
  if left == 0 {
    @finish(task)
  } else {
    @backlog.end_turn(@accounts, task, :compute(Compute { ..work, time: left }))
  }

  // The bill has grown by just what the job has shrunk.
  prove extra.count >= 0 and left >= 0
  prove @accounts.ledger.now > old @accounts.ledger.now + extra.count
  prove time_needed(@backlog.jobs[task]) == left
  prove @accounts.ledger.held() <= (old @accounts.ledger).held()
  prove @accounts.bills[task].spent - old @accounts.bills[task].spent
    == work.power * work.time - work.power * left
  prove @standing(task).follows((old self).standing(task), @accounts.radio.startup_cost)
  prove @has_served_since(old self)

  @advance_queue(account)
}

// Turns on the processor that one task takes in bulk, with any pauses for energy between them.
data Turns { count: Int, last_starts_in: Millis }

const no_turns = Turns { count: 0, last_starts_in: 0 }

// A task has just paid for a millisecond, and no other wants the processor. Returns the further
// turns that it gets before anything else happens.
fn Scheduler.extra_turns(self, task: Size, work: Compute, deadline: Millis) -> Turns {
  claim if result.count > 0 {
    result.count <= result.last_starts_in < deadline - @accounts.ledger.now
  }

  // Each of them starts with enough for every threshold.
  claim if result.count > 0 and @accounts.bills[task].account is :reserve(id) {
    work.power * (result.count - 1) + @backlog.thresholds.of(id) <= @accounts.ledger.held()
  }

  account = @accounts.bills[task].account
  level = @accounts.level(account)

  // The last turn has to end within the quiet time, so it starts a millisecond before that at most.
  latest_start = @quiet_time(deadline) - 1

  // The steps below need one steady rate. So they only look as far as the taps keep running, unless
  // those are paused already.
  flowing = @accounts.ledger.flow_time(latest_start)
  (span, rate) = if flowing > 0 { (flowing, @accounts.rate(account)) } else { (latest_start, 0) }
  income = level + rate * span
  if income < work.power { return no_turns }

  // There's one turn in a millisecond at most, and the job has just had one. The emergency
  // reserve's payments don't lower the ordinary energy, so no threshold stops those.
  var most = min(span, work.time - 1)
  if account is :reserve(_) { most = @turns_until_threshold(work.power, most) }

  // If each millisecond's inflow pays for the next turn, the task never pauses.
  if rate >= work.power { return Turns { count: most, last_starts_in: most } }

  // Otherwise it gets the turns that its income pays for. The last starts once those before it are
  // over, and enough has flowed in to pay for them all.
  count = min(most, income / work.power)
  missing = count * work.power - level
  Turns {
    count,
    last_starts_in: if missing > 0 { max(count, missing.ceil_div(rate)) } else { count },
  }
}

// How many of these turns an ordinary task can take, up to the one that leaves too little for some
// reserve's floor or first job.
fn Scheduler.turns_until_threshold(self, power: Power, turns: Int) -> Int {
  claim result <= max(turns, 0)
  claim if result > 0 {
    power * (result - 1) + @backlog.thresholds.highest() <= @accounts.ledger.held()
  }

  if @backlog.thresholds.highest() > @accounts.ordinary_energy() { return 0 }
  spare = @accounts.ordinary_energy() - Int(@backlog.thresholds.highest())
  if i128(power) * turns <= spare { turns } else { spare / power + 1 }
}

// Lets time pass while no task wants the processor, for as long as nothing can happen.
fn Scheduler.rest(edit self, deadline: Millis) {
  claim if (old self).can_finish_emergency_job() { @can_finish_emergency_job() }
  claim @has_served_since(old self) and @has_radio_for_messages_since(old self)
  claim if old @accounts.ledger.now < deadline { @has_kept_deadline(old self, deadline) }

  @accounts.skip_repeats(deadline - @accounts.ledger.now)
  @accounts.pass(@quiet_time(deadline))
}

// What the flow clock will read once some missing energy has come in, or none if it never will.
fn Scheduler.reading_after(self, missing: Energy, rate: Power) -> Millis? {
  if rate == 0 { return none }
  @accounts.ledger.flowed().checked_add(missing.ceil_div(rate))
}

// How long it is until the deadline, the next drain, the next alarm or the radio's start.
fn Scheduler.quiet_time(self, deadline: Millis) -> Millis {
  ledger = @accounts.ledger
  time = min(deadline - ledger.now, ledger.left_in_period)
  due = @next_due() else return time
  wait = due - ledger.flowed()
  if wait < time and ledger.flow_time(wait) == wait { wait } else { time }
}

// The next reading of the flow clock at which something can be paid for.
fn Scheduler.next_due(self) -> Millis? {
  alarm = @alarms.earliest()
  missing = @accounts.radio.startup_cost - @accounts.pooled()
  start = @reading_after(missing, @accounts.ledger.pool_rate()) else return alarm
  min(start, alarm else start)
}
