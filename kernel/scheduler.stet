// Decides which job is served next, and skips over the time in which nothing can happen.
//
// Each account has a queue of the tasks that have a job, and only the first of them can be served.
// That task is in line for the processor, waiting for the radio, or short of energy. If it's short,
// its reserve has an alarm for when it'll have enough. Alarms go by the flow clock, so they stay
// right when the battery runs dry and the taps pause.
//
// The ordinary energy only ever falls, so a first job whose next payment and floor add up to more
// can't be paid for, and is dropped. A reserve whose floor alone is more is cut off. Both are
// looked into after every payment, by comparing the ordinary energy with the highest such
// threshold.
part service, proofs/scheduler

import ./accounts { Account, Accounts }
import ./alarms { Alarms }
import ./backlog { Backlog }
import ./jobs { Compute, Job }
import ./line { Line }
import ./units { Energy, Millis, Power }

// An id means something only to the kernel that returned it.
pub type TaskId { pub readonly index: Size }
pub type ReserveId { pub readonly index: Size }

TaskId is Equal
ReserveId is Equal

pub type Event =
  | finished(TaskId)
  | radio_started
  // A job was dropped. If it's an ordinary one, its next payment and its reserve's floor are more
  // than there is in the battery and all the ordinary reserves. Or else it's a message, and
  // starting the radio would have left less than that floor.
  //
  // If it's an emergency task's, what's left can't pay to finish it. The emergency reserve never
  // refills. A message doesn't wait for ordinary tasks to save more toward the startup either,
  // since that would hold up the other emergency tasks.
  | unaffordable(TaskId)
  // The ordinary energy is now below this reserve's floor.
  | cut_off(ReserveId)

// A task has one job at a time.
pub data Busy { task: TaskId }

Busy is Shown {
  fn text(self) -> Text { "task {@task.index} already has a job" }
}

pub type Scheduler {
  pub readonly accounts: Accounts,
  backlog: Backlog = Backlog.new(),
  line: Line = Line.new(),
  alarms: Alarms = Alarms.new(),  // There's one for each reserve.
  events: Deque<Event> = Deque(),
  // What `next_event` has returned.
  pub readonly delivered: ProofOnly<List<Event>> = proof_only([]),
}
  claim @backlog.jobs.size == @accounts.bills.size == @backlog.queues.homes.size
  // A task is in its own account's queue if it has a job, and otherwise in none.
  claim every task, job in @backlog.jobs {
    if job is none {
      @backlog.queues.homes[task] is none
    } else {
      @backlog.is_in(@accounts.bills[task].account, task)
    }
  }
  claim every job in @backlog.jobs {
    if job is some(:compute(work)) { work.time > 0 }
  }
  // A task that's in line is first in its queue, and has a compute job.
  claim every task: Int {
    if @line.holds(task) {
      @backlog.jobs.get(task) is some(some(:compute(_)))
        and @backlog.head(@accounts.bills[task].account) == task
    }
  }
  // Only a reserve with a job keeps its expired energy.
  claim every id, mode in @accounts.ledger.modes() {
    mode is :idle or @backlog.head(:reserve(id)) is not none
  }
  // A task that waits for the radio is first in its queue, and keeps back just what its message
  // costs.
  claim every task, job in @backlog.jobs {
    if @accounts.waiting_cost(task) is some(kept) {
      job is some(:send(cost))
        and cost == kept
        and @backlog.head(@accounts.bills[task].account) == task
    }
  }
  // No other reserve offers the radio anything.
  claim every id, mode in @accounts.ledger.modes() {
    if mode is :pooled(_) {
      @backlog.head(:reserve(id)) is some(task) and @accounts.waiting_cost(task) is not none
    }
  }
  // No first job is missing from the thresholds, and nor is the floor of a reserve that isn't cut
  // off.
  claim every task, job in @backlog.jobs {
    if @accounts.bills[task].account is :reserve(id) and @backlog.head(:reserve(id)) == task {
      next_payment(job) + @accounts.floor_of(:reserve(id)) <= @backlog.thresholds.of(id)
    }
  }
  claim every id, floor in @accounts.floors {
    @accounts.ledger.exact_is_cut_off(id) or floor <= @backlog.thresholds.of(id)
  }
  // Each `radio_started` event stands for one start, and each start has one.
  claim @count_events(:radio_started) == @accounts.starts.times
  // Each `cut_off` event stands for one time that its reserve became cut off, and each time has
  // one.
  claim every id: ReserveId {
    @count_events(:cut_off(id))
      == @accounts.times_restored(id.index) + Int(@accounts.ledger.exact_is_cut_off(id.index))
  }
  claim every pub method {
    if (old self).can_finish_emergency_job() { @can_finish_emergency_job() }
  }
  claim every pub method {
    if (old self).meets_every_threshold() { @meets_every_threshold() }
  }
  claim every pub method except [submit, cancel] { @has_served_since(old self) }
  claim every pub method { @has_radio_for_messages_since(old self) }
  claim every pub method except [next_event] { @is_same_moment(old self) }

pub fn Scheduler.new(take accounts: Accounts) -> Scheduler {
  proved require accounts.bills.is_empty() and accounts.ledger.modes().is_empty()
  proved require accounts.starts.times == 0

  Scheduler { accounts }
}

pub fn Scheduler.add_reserve(edit self) -> ReserveId {
  @backlog.add_reserve()
  @alarms.add_owner()
  ReserveId { index: @accounts.add_reserve() }
}

pub fn Scheduler.add_task(edit self, account: Account) -> TaskId {
  @backlog.add_task()
  @line.add_task()
  TaskId { index: @accounts.add_task(account) }
}

pub fn Scheduler.job(self, task: TaskId) -> Job? { @backlog.jobs[task.index] }

pub fn Scheduler.set_rate(edit self, id: Size, rate: Power) {
  @accounts.set_rate(id, rate)
  @recheck(id)
}

pub fn Scheduler.give(edit self, from: Size, to: Size, amount: Energy) {
  claim @accounts.ledger.has_passed_on_inflow(old @accounts.ledger, from, to, amount)

  // The giver only loses its place, for the processor or the radio, if it can no longer pay.
  if @backlog.first(:reserve(from)) is some(task) {
    left = @accounts.ledger.level(from) - amount
    if @backlog.queued_job(task).next_payment() > left { @interrupt(:reserve(from)) }
  }

  @accounts.give(from, to, amount)
  @recheck(from)
  @recheck(to)
}

// A reserve's level or rate has changed. If it was short, it may now have enough, or will have at
// another time.
fn Scheduler.recheck(edit self, id: Size) {
  task = @backlog.first(:reserve(id)) else return
  if @line.has(task) or @accounts.is_waiting(:reserve(id)) { return }
  @alarms.clear(id)
  @serve(:reserve(id))
}

pub fn Scheduler.set_floor(edit self, id: Size, floor: Energy) {
  claim @accounts.floors == (old @accounts.floors).with_item_at(id, floor)
  claim every other: Size {
    before = old @accounts
    is_restored =
      other == id and before.ledger.exact_is_cut_off(id) and floor <= before.ledger.held()
    @accounts.times_restored(other) == before.times_restored(other) + Int(is_restored)
  }

  @accounts.set_floor(id, floor)
  @backlog.update_threshold(@accounts, :reserve(id))
  @enforce_thresholds()
}

pub fn Scheduler.submit(edit self, task: TaskId, job: Job) fails Busy {
  claim if succeeds { @has_served_since_change(old self, task.index, job) }
  claim if succeeds { not @accounts.has_held_up_radio(task.index) }
  claim if fails { identical(self, old self) }
  claim if job is :send(_) and @has_finished_since(old self, task.index) { @is_radio_on() }

  if @backlog.jobs[task.index] is not none { fail Busy { task } }
  @accounts.forget_hold_up(task.index)
  if job is :compute(work) and work.time == 0 { return @events.push_back(:finished(task)) }

  account = @accounts.bills[task.index].account
  @backlog.push(@accounts, task.index, job)
  if @backlog.first(account) == task.index {
    @accounts.start_saving(account)
    @serve(account)
  }
}

pub fn Scheduler.cancel(edit self, task: TaskId) -> Bool {
  claim @has_served_since_change(old self, task.index, none)

  if @backlog.jobs[task.index] is none { return false }
  account = @accounts.bills[task.index].account
  if @backlog.first(account) != task.index {
    @end_job(task.index)
    return true
  }

  @interrupt(account)
  @abandon(task.index)
  @serve(account)
  true
}

// Has an account stop waiting, whether for the processor, the radio or energy.
fn Scheduler.interrupt(edit self, account: Account) {
  claim if @backlog.head(account) is some(task) {
    @accounts.waiting_cost(task) is none and not @line.holds(task)
  }

  claim @accounts.ledger.held() == (old @accounts.ledger).held()
  claim @has_served_since(old self) and @is_same_moment(old self)

  task = @backlog.first(account) else return
  if @line.has(task) { @line.remove(task) }
  if @accounts.is_waiting(account) { @accounts.stop_waiting(task) }
  if account is :reserve(id) { @alarms.clear(id) }
}

pub fn Scheduler.next_event(edit self, deadline: Int) -> Event? {
  proved require @can_finish_emergency_job() and @meets_every_threshold()
  claim if (old self).has_events() { @is_same_moment(old self) }
  claim @has_kept_deadline(old self, deadline)
  claim @delivered == old @delivered + if result is some(event) { [event] } else { [] }
  claim if result is none { @accounts.ledger.now >= deadline and @is_caught_up() }

  while @events.is_empty() {
    invariant @can_finish_emergency_job() and @has_served_since(old self)
    invariant @has_radio_for_messages_since(old self) and @has_kept_deadline(old self, deadline)

    if @accounts.can_start_radio() {
      @judge_start()
    } else if @accounts.is_waiting(:emergency) {
      @drop_waiting_message(@waiting_task(:emergency))
    } else if @accounts.ledger.now >= deadline {
      return none
    } else if @line.first() is some(task) {
      @run(task, deadline)
    } else {
      @rest(deadline)
    }

    @wake()
  }

  event = try @events.pop_front()
  @delivered = proof_only(@delivered + [event])
  event
}

// Lets time pass while no task wants the processor, for as long as nothing can happen.
fn Scheduler.rest(edit self, deadline: Millis) {
  claim if (old self).can_finish_emergency_job() { @can_finish_emergency_job() }
  claim @has_served_since(old self) and @has_radio_for_messages_since(old self)
  claim if old @accounts.ledger.now < deadline { @has_kept_deadline(old self, deadline) }

  @accounts.skip_repeats(deadline - @accounts.ledger.now)
  @accounts.pass(@quiet_time(deadline))
}

// Turns to the reserves that were short of energy, and now either have enough or never will.
inline fn Scheduler.wake(edit self) {
  proved require @can_finish_emergency_job()
  claim @can_finish_emergency_job() and @meets_every_threshold()
  claim @has_served_since(old self) and @has_radio_for_messages_since(old self)
  claim @is_same_moment(old self)

  @enforce_thresholds()
  while @alarms.take_due(@accounts.ledger.flowed()) is some(id) {
    invariant @has_served_since(old self) and @has_radio_for_messages_since(old self)

    @serve(:reserve(id))
  }
}

// Gives the processor to a task for a millisecond. If no other task wants it, this takes all the
// turns that the task would get in a row.
fn Scheduler.run(edit self, task: Size, deadline: Millis) {
  proved require @line.holds(task)
  proved require @can_finish_emergency_job() and @meets_every_threshold()
  claim @can_finish_emergency_job()
  claim @has_served_since(old self) and @has_radio_for_messages_since(old self)
  claim if old @accounts.ledger.now < deadline { @has_kept_deadline(old self, deadline) }

  account = @accounts.bills[task].account
  some(:compute(work)) = @backlog.jobs[task] else panic("a task is only in line for the processor")
  @line.remove(task)

  // The emergency reserve never pays for a millisecond of a job that it can't pay to finish.
  prove if account is :emergency { work.power * work.time <= @accounts.emergency }

  @accounts.spend(task, work.power)

  is_alone = @line.first() is none and @backlog.is_alone(task)
  extra = if is_alone { @extra_turns(task, work, deadline) } else { no_turns }
  if extra.count > 0 {
    @accounts.pass(extra.last_starts_in)
    @accounts.spend(task, work.power * extra.count)
  }

  @accounts.pass(1)
  left = work.time - extra.count - 1
  if left == 0 {
    @finish(task)
  } else {
    @backlog.end_turn(@accounts, task, :compute(Compute { ..work, time: left }))
  }

  // The bill has grown by just what the job has shrunk.
  prove extra.count >= 0 and left >= 0
  prove @accounts.ledger.now > old @accounts.ledger.now + extra.count
  prove time_needed(@backlog.jobs[task]) == left
  prove @accounts.ledger.held() <= (old @accounts.ledger).held()
  prove @accounts.bills[task].spent - old @accounts.bills[task].spent
    == work.power * work.time - work.power * left
  prove @standing(task).follows((old self).standing(task), @accounts.radio.startup_cost)
  prove @has_served_since(old self)

  @review(account)
}

// Turns on the processor that one task takes in bulk, with any pauses for energy between them.
data Turns { count: Int, last_starts_in: Millis }

const no_turns = Turns { count: 0, last_starts_in: 0 }

// A task has just paid for a millisecond, and no other wants the processor. Returns the further
// turns that it gets before anything else happens.
fn Scheduler.extra_turns(self, task: Size, work: Compute, deadline: Millis) -> Turns {
  claim if result.count > 0 {
    result.count <= result.last_starts_in < deadline - @accounts.ledger.now
  }

  // Each of them starts with enough for every threshold.
  claim if result.count > 0 and @accounts.bills[task].account is :reserve(id) {
    work.power * (result.count - 1) + @backlog.thresholds.of(id) <= @accounts.ledger.held()
  }

  account = @accounts.bills[task].account
  level = @accounts.level(account)

  // The last turn has to end within the quiet time, so it starts a millisecond before that at most.
  latest_start = @quiet_time(deadline) - 1

  // The steps below need one steady rate. So they only look as far as the taps keep running, unless
  // those are paused already.
  flowing = @accounts.ledger.flow_time(latest_start)
  (span, rate) = if flowing > 0 { (flowing, @accounts.rate(account)) } else { (latest_start, 0) }
  income = level + rate * span
  if income < work.power { return no_turns }

  // There's one turn in a millisecond at most, and the job has just had one. The emergency
  // reserve's payments don't lower the ordinary energy, so no threshold stops those.
  var most = min(span, work.time - 1)
  if account is :reserve(_) { most = @turns_until_threshold(work.power, most) }

  // If each millisecond's inflow pays for the next turn, the task never pauses.
  if rate >= work.power { return Turns { count: most, last_starts_in: most } }

  // Otherwise it gets the turns that its income pays for. The last starts once those before it are
  // over, and enough has flowed in to pay for them all.
  count = min(most, income / work.power)
  missing = count * work.power - level
  Turns {
    count,
    last_starts_in: if missing > 0 { max(count, missing.ceil_div(rate)) } else { count },
  }
}

// How many of these turns an ordinary task can take, up to the one that leaves too little for some
// reserve's floor or first job.
fn Scheduler.turns_until_threshold(self, power: Power, turns: Int) -> Int {
  claim result <= max(turns, 0)
  claim if result > 0 {
    power * (result - 1) + @backlog.thresholds.highest() <= @accounts.ledger.held()
  }

  if @backlog.thresholds.highest() > @accounts.ordinary_energy() { return 0 }
  spare = @accounts.ordinary_energy() - Int(@backlog.thresholds.highest())
  if i128(power) * turns <= spare { turns } else { spare / power + 1 }
}

// Reviews an account, and then deals with any others that its messages have left too little for.
fn Scheduler.serve(edit self, account: Account) {
  claim @meets_every_threshold()
  claim if account is :emergency or (old self).can_finish_emergency_job() {
    @can_finish_emergency_job()
  }

  claim @has_served_since(old self) and @has_radio_for_messages_since(old self)
  claim @is_same_moment(old self)

  @review(account)
  @enforce_thresholds()
}

// Drops jobs and cuts off reserves until the ordinary energy meets every threshold. The task behind
// a dropped job may send a message, and leave too little for others in turn.
inline fn Scheduler.enforce_thresholds(edit self) {
  claim @meets_every_threshold()
  claim if (old self).can_finish_emergency_job() { @can_finish_emergency_job() }
  claim @has_served_since(old self) and @has_radio_for_messages_since(old self)
  claim @is_same_moment(old self)

  while @backlog.thresholds.highest() > @accounts.ordinary_energy() {
    invariant @has_served_since(old self) and @has_radio_for_messages_since(old self)

    for id in @backlog.thresholds.above(@accounts.ordinary_energy()) {
      @review(:reserve(id))
      @cut_off_if_below_floor(id)
    }
  }
}

fn Scheduler.cut_off_if_below_floor(edit self, id: Size) {
  claim if (old self).can_finish_emergency_job() { @can_finish_emergency_job() }
  claim @has_served_since(old self) and @has_radio_for_messages_since(old self)
  claim @is_same_moment(old self)

  if @accounts.headroom(id) >= 0 or @accounts.ledger.is_cut_off(id) { return }
  @accounts.cut_off(id)
  @backlog.update_threshold(@accounts, :reserve(id))
  @events.push_back(:cut_off(ReserveId { index: id }))
}

// Finds what an account has to wait for next. On the way, it drops any of its jobs that can't be
// paid for, and sends any messages that needn't wait. The account mustn't be waiting for anything
// yet, unless its first job is one to drop.
fn Scheduler.review(edit self, account: Account) {
  claim if account is :emergency or (old self).can_finish_emergency_job() {
    @can_finish_emergency_job()
  }

  claim @has_served_since(old self) and @has_radio_for_messages_since(old self)
  claim @is_same_moment(old self)

  while @backlog.first(account) is some(task) {
    // Each pass sends or drops one job, by the rules.
    invariant @has_served_since(old self) and @has_radio_for_messages_since(old self)
    invariant if account is not :emergency and (old self).can_finish_emergency_job() {
      @can_finish_emergency_job()
    }

    prove @accounts.bills[task].account == account
    job = @backlog.queued_job(task)
    missing = job.next_payment() - @accounts.level(account)
    is_unaffordable = match account {
      :emergency => job.cost_to_finish() > @accounts.emergency
      // With no floor, a job that its own reserve can pay for fits. Skipping the sum is faster.
      :reserve(id) =>
        (missing > 0 or @accounts.floors[id] > 0) and job.next_payment() > @accounts.headroom(id)
    }

    if is_unaffordable {
      @interrupt(account)
      @drop_unaffordable(task)
      continue
    }

    if missing > 0 {
      if account is :reserve(id) and @reading_after(missing, @accounts.rate(account)) is some(due) {
        @alarms.set(id, due)
      }

      return
    }

    :send(cost) = job else return @line.push(task)
    if not @accounts.is_radio_awake() { return @accounts.start_waiting(task, cost) }
    @accounts.spend(task, cost)
    @finish(task)
  }
}

// Starts the radio once that leaves every waiting reserve's floor, if the startup is still covered
// without the messages that have to be dropped. The caller doesn't get a turn in between, or it
// could hold up the start forever by submitting those again.
fn Scheduler.judge_start(edit self) {
  proved require @can_finish_emergency_job()
  claim @can_finish_emergency_job()
  claim @has_served_since(old self) and @has_radio_for_messages_since(old self)

  while @accounts.can_start_radio() {
    invariant @has_served_since(old self) and @has_radio_for_messages_since(old self)

    if not @accounts.would_start_break_a_floor() { return @start_radio() }
    @drop_highest_floors()
  }
}

fn Scheduler.drop_highest_floors(edit self) {
  proved require @accounts.is_startup_covered() and @accounts.would_start_break_a_floor()
  proved require @can_finish_emergency_job()
  claim @can_finish_emergency_job()
  claim @has_served_since(old self) and @has_radio_for_messages_since(old self)

  tasks = @accounts.waiting_with_highest_floor().map(id => @waiting_task(:reserve(id)))
  @accounts.note_hold_ups()
  for task in tasks {
    invariant @has_served_since(old self) and @has_radio_for_messages_since(old self)
    invariant every other in tasks { @accounts.has_held_up_radio(other) }

    @drop_waiting_message(task)
  }
}

fn Scheduler.waiting_task(self, account: Account) -> Size {
  @backlog.first(account) else panic("an account that waits for the radio has a task")
}

fn Scheduler.start_radio(edit self) {
  proved require @accounts.is_startup_covered() and @accounts.can_start_within_floors()
  proved require @can_finish_emergency_job()
  claim @can_finish_emergency_job()
  claim @has_served_since(old self) and @is_radio_on()

  @events.push_back(:radio_started)
  senders = @accounts.start_radio()
  spec paid = self
  for at, task in senders {
    invariant @can_finish_emergency_job() or @has_emergency_task(senders)
    invariant every other, _ in paid.backlog.jobs {
      earlier = paid.standing(other)
      if senders[..at].has(other) {
        @standing(other) == Standing { ..earlier, job: none, finishes: earlier.finishes + 1 }
      } else {
        @standing(other) == earlier
      }
    }

    @finish(task)
  }

  for at, task in senders {
    invariant @can_finish_emergency_job() or @has_emergency_task(senders[at..])
    invariant @has_served_since(old self)

    @review(@accounts.bills[task].account)
  }
}

fn Scheduler.drop_waiting_message(edit self, task: Size) {
  proved require @can_finish_emergency_job() and task < @backlog.jobs.size
  proved require match @accounts.bills[task].account {
    :emergency => @accounts.waiting_cost(task) is not none and not @accounts.is_startup_covered()
    :reserve(_) => @may_be_dropped_for_start(task)
  }

  claim @can_finish_emergency_job()
  claim @has_served_since(old self) and @has_radio_for_messages_since(old self)

  account = @accounts.bills[task].account
  @interrupt(account)
  @drop_unaffordable(task)
  @review(account)
}

// What the flow clock will read once some missing energy has come in, or none if it never will.
fn Scheduler.reading_after(self, missing: Energy, rate: Power) -> Millis? {
  if rate == 0 { return none }
  @accounts.ledger.flowed().checked_add(missing.ceil_div(rate))
}

// How long it is until the deadline, the next drain, the next alarm or the radio's start.
fn Scheduler.quiet_time(self, deadline: Millis) -> Millis {
  ledger = @accounts.ledger
  time = min(deadline - ledger.now, ledger.left_in_period)
  due = @next_due() else return time
  wait = due - ledger.flowed()
  if wait < time and ledger.flow_time(wait) == wait { wait } else { time }
}

// The next reading of the flow clock at which something can be paid for.
fn Scheduler.next_due(self) -> Millis? {
  alarm = @alarms.earliest()
  missing = @accounts.radio.startup_cost - @accounts.pooled()
  start = @reading_after(missing, @accounts.ledger.pool_rate()) else return alarm
  min(start, alarm else start)
}

fn Scheduler.finish(edit self, task: Size) {
  proved require @accounts.waiting_cost(task) is none and not @line.holds(task)
  claim @ended_only(old self, task)
  claim @events.items() == (old @events).items() + [:finished(TaskId { index: task })]

  @end_job(task)
  @events.push_back(:finished(TaskId { index: task }))
}

fn Scheduler.drop_unaffordable(edit self, task: Size) {
  proved require @accounts.waiting_cost(task) is none and not @line.holds(task)
  proved require @is_beyond_emergency_reserve(task)
    or @is_beyond_ordinary_energy(task)
    or @may_be_dropped_for_start(task)
  claim @ended_only(old self, task)
  claim @events.items() == (old @events).items() + [:unaffordable(TaskId { index: task })]
  claim @has_served_since(old self)

  prove if @backlog.jobs[task] is some(job) { next_payment(job) <= full_cost(job) }
  @abandon(task)
  @events.push_back(:unaffordable(TaskId { index: task }))
}

// Ends a job that's first in its queue, and won't be finished. What was kept for it mustn't pass to
// the next, or a job that's canceled or dropped would be a way to hoard.
fn Scheduler.abandon(edit self, task: Size) {
  proved require @accounts.waiting_cost(task) is none and not @line.holds(task)
  claim @ended_only(old self, task)

  account = @accounts.bills[task].account
  @end_job(task)
  if @backlog.first(account) is not none {
    @accounts.stop_saving(account)
    @accounts.start_saving(account)
  }
}

fn Scheduler.end_job(edit self, task: Size) {
  proved require @accounts.waiting_cost(task) is none and not @line.holds(task)
  claim @ended_only(old self, task)

  account = @accounts.bills[task].account
  @backlog.remove(@accounts, task)
  if @backlog.first(account) is none { @accounts.stop_saving(account) }
}
