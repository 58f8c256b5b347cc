// Decides which job is served next, and skips over the time in which nothing can happen.
//
// Each account has a queue of the tasks that have a job, and only the first of them can be served.
// An account with a job is in line for the processor, waiting for the radio, or short of energy. If
// it's short, it has an alarm for when it'll have enough. Alarms go by the flow clock, so they stay
// right when the battery runs dry and the taps pause.
//
// The ordinary energy only ever falls, so a first job whose next payment and floor add up to more
// can't be paid for, and is dropped. A reserve whose floor alone is more is cut off. Both are
// looked into after every payment, by comparing the ordinary energy with the highest such
// threshold.
part service, proofs/scheduler

import ./accounts { Account, Accounts }
import ./alarms { Alarms }
import ./ranking { Amount, Ranking }
import ./queues { Queues }
import ./units { Energy, Millis, Power }

// An id means something only to the kernel that returned it.
pub type TaskId { pub readonly index: Size }
pub type ReserveId { pub readonly index: Size }

TaskId is Equal
ReserveId is Equal

pub type Event =
  | finished(TaskId)
  | radio_started
  // A job was dropped. If it's an ordinary one, its next payment and its reserve's floor are more
  // than there is in the battery and all the ordinary reserves. Or else it's a message, and
  // starting the radio would have left less than that floor.
  //
  // If it's an emergency task's, what's left can't pay to finish it. The emergency reserve never
  // refills. A message doesn't wait for ordinary tasks to save more toward the startup either,
  // since that would hold up the other emergency tasks.
  | unaffordable(TaskId)
  // The ordinary energy is now below this reserve's floor.
  | cut_off(ReserveId)

// Work for the processor, which draws `power` in each millisecond that it runs.
pub data Compute { power: Power, time: Millis }

// A message is sent all at once, for the given energy, and only while the radio is awake.
pub type Job = compute(Compute) | send(Energy)

// The energy that a job needs before it can go any further.
fn Job.next_payment(self) -> Energy {
  match self {
    :compute(work) => work.power
    :send(cost) => cost
  }
}

// The energy for all that's left of a job, which may be more than an Int can hold.
fn Job.cost_to_finish(self) -> i128 {
  match self {
    :compute(work) => i128(work.power) * work.time
    :send(cost) => cost
  }
}

// A task has one job at a time.
pub data Busy { task: TaskId }

Busy is Shown {
  fn text(self) -> Text { "task {@task.index} already has a job" }
}

pub type Scheduler {
  pub readonly accounts: Accounts,
  jobs: List<Job?> = [],         // There's one for each task.
  tasks: Queues = Queues.new(),  // There's a queue of tasks for each slot.
  line: Queues = Queues.new(),   // Its one queue has the slots that can pay for the processor.
  alarms: Alarms = Alarms.new(),
  thresholds: Ranking = Ranking.new(),  // There's one for each slot.
  events: Deque<Event> = Deque(),
  // What `next_event` has returned.
  pub readonly delivered: ProofOnly<List<Event>> = proof_only([]),
}
  claim @jobs.size == @accounts.bills.size == @tasks.homes.size
  // A task is in its own account's queue if it has a job, and otherwise in none.
  claim every task, job in @jobs {
    if job is none {
      @tasks.homes[task] is none
    } else {
      @tasks.is_in(exact_slot(@accounts.bills[task].account), task)
    }
  }
  claim every job in @jobs {
    if job is some(:compute(work)) { work.time > 0 }
  }
  claim @line.queue_count() <= 1
  // Only a reserve with a job keeps its expired energy.
  claim every id, mode in @accounts.ledger.modes() {
    mode is :idle or @tasks.head(exact_slot(:reserve(id))) is not none
  }
  // A task that waits for the radio is first in its queue, and keeps back just what its message
  // costs.
  claim every task, job in @jobs {
    if @accounts.waiting_cost(task) is some(kept) {
      job is some(:send(cost))
        and cost == kept
        and @tasks.head(exact_slot(@accounts.bills[task].account)) == task
    }
  }
  // No other reserve offers the radio anything.
  claim every id, mode in @accounts.ledger.modes() {
    if mode is :pooled(_) {
      @tasks.head(exact_slot(:reserve(id))) is some(task)
        and @accounts.waiting_cost(task) is not none
    }
  }
  // No first job is missing from the thresholds, and nor is the floor of a reserve that isn't cut
  // off.
  claim every task, job in @jobs {
    if @accounts.bills[task].account is :reserve(id) and @tasks.head(id + 1) == task {
      next_payment(job) + @accounts.floor_of(:reserve(id)) <= @thresholds.of(id + 1)
    }
  }
  claim every id, floor in @accounts.floors {
    @accounts.ledger.exact_is_cut_off(id) or floor <= @thresholds.of(id + 1)
  }
  // Each `radio_started` event stands for one start, and each start has one.
  claim @count_events(:radio_started) == @accounts.starts.times
  // Each `cut_off` event stands for one time that its reserve became cut off, and each time has
  // one.
  claim every id: ReserveId {
    @count_events(:cut_off(id))
      == @accounts.times_restored(id.index) + Int(@accounts.ledger.exact_is_cut_off(id.index))
  }
  claim every pub method {
    if (old self).can_finish_emergency_job() { @can_finish_emergency_job() }
  }
  claim every pub method {
    if (old self).meets_every_threshold() { @meets_every_threshold() }
  }
  claim every pub method except [submit, cancel] { @has_served_since(old self) }
  claim every pub method { @has_radio_for_messages_since(old self) }
  claim every pub method except [next_event] { @is_same_moment(old self) }

const emergency_slot = 0

// The number that stands for an account in the queues and alarms.
fn slot_of(account: Account) -> Size {
  if account is :reserve(id) { id + 1 } else { emergency_slot }
}

// The least ordinary energy at which a slot can stay as it is. With less, it loses its first job,
// or is cut off if it has none.
fn threshold(accounts: Accounts, tasks: Queues, jobs: [Job?], slot: Size) -> Amount {
  if slot == emergency_slot { return 0 }
  floor = Amount(accounts.floors[slot - 1])
  task = tasks.first(slot) else return if accounts.ledger.is_cut_off(slot - 1) { 0 } else { floor }
  floor + Amount((jobs[task] else panic("a task that's queued has a job")).next_payment())
}

pub fn Scheduler.new(take accounts: Accounts) -> Scheduler {
  proved require accounts.bills.is_empty() and accounts.ledger.modes().is_empty()
  proved require accounts.starts.times == 0

  var scheduler = Scheduler { accounts }
  scheduler.line.add_queue()
  scheduler.add_slot()  // This one is the emergency reserve's.
  scheduler
}

pub fn Scheduler.add_reserve(edit self) -> ReserveId {
  @add_slot()
  ReserveId { index: @accounts.add_reserve() }
}

fn Scheduler.add_slot(edit self) {
  @tasks.add_queue()
  @line.add_item()
  @alarms.add_owner()
  @thresholds.add_owner()
}

pub fn Scheduler.add_task(edit self, account: Account) -> TaskId {
  @tasks.add_item()
  @jobs.push(none)
  TaskId { index: @accounts.add_task(account) }
}

pub fn Scheduler.job(self, task: TaskId) -> Job? { @jobs[task.index] }

pub fn Scheduler.set_rate(edit self, id: Size, rate: Power) {
  @accounts.set_rate(id, rate)
  @recheck(id)
}

pub fn Scheduler.give(edit self, from: Size, to: Size, amount: Energy) {
  claim @accounts.ledger.has_passed_on_inflow(old @accounts.ledger, from, to, amount)

  // The giver only loses its place, for the processor or the radio, if it can no longer pay.
  slot = slot_of(:reserve(from))
  if @tasks.first(slot) is some(task) {
    job = @jobs[task] else panic("a task that's queued has a job")
    if job.next_payment() > @accounts.ledger.level(from) - amount { @interrupt(slot) }
  }

  @accounts.give(from, to, amount)
  @recheck(from)
  @recheck(to)
}

// A reserve's level or rate has changed. If it was short, it may now have enough, or will have at
// another time.
fn Scheduler.recheck(edit self, id: Size) {
  slot = slot_of(:reserve(id))
  if @line.is_queued(slot) or @accounts.is_waiting(:reserve(id)) { return }
  @alarms.clear(slot)
  @serve(slot)
}

pub fn Scheduler.set_floor(edit self, id: Size, floor: Energy) {
  claim @accounts.floors == (old @accounts.floors).with_item_at(id, floor)
  claim every other: Size {
    before = old @accounts
    is_restored =
      other == id and before.ledger.exact_is_cut_off(id) and floor <= before.ledger.held()
    @accounts.times_restored(other) == before.times_restored(other) + Int(is_restored)
  }

  slot = slot_of(:reserve(id))
  @accounts.set_floor(id, floor)
  @thresholds.set(slot, threshold(@accounts, @tasks, @jobs, slot))
  @enforce_thresholds()
}

pub fn Scheduler.submit(edit self, task: TaskId, job: Job) fails Busy {
  claim if succeeds { @has_served_since_change(old self, task.index, job) }
  claim if succeeds { not @accounts.has_held_up_radio(task.index) }
  claim if fails { identical(self, old self) }
  claim if job is :send(_) and @has_finished_since(old self, task.index) { @is_radio_on() }

  if @jobs[task.index] is not none { fail Busy { task } }
  @accounts.forget_hold_up(task.index)
  if job is :compute(work) and work.time == 0 { return @events.push_back(:finished(task)) }

  account = @accounts.bills[task.index].account
  slot = slot_of(account)
  @jobs[task.index] = job
  @tasks.push(slot, task.index)
  if @tasks.first(slot) == task.index {
    @thresholds.set(slot, threshold(@accounts, @tasks, @jobs, slot))
    @accounts.start_saving(account)
    @serve(slot)
  }
}

pub fn Scheduler.cancel(edit self, task: TaskId) -> Bool {
  claim @has_served_since_change(old self, task.index, none)

  if @jobs[task.index] is none { return false }
  account = @accounts.bills[task.index].account
  slot = slot_of(account)
  if @tasks.first(slot) != task.index {
    @end_job(task.index)
    return true
  }

  @interrupt(slot)
  @abandon(task.index)
  @serve(slot)
  true
}

// Has a slot stop waiting, whether for the processor, the radio or energy.
fn Scheduler.interrupt(edit self, slot: Size) {
  claim if @tasks.head(slot) is some(task) { @accounts.waiting_cost(task) is none }
  claim @accounts.ledger.held() == (old @accounts.ledger).held()
  claim @has_served_since(old self) and @is_same_moment(old self)

  task = @tasks.first(slot) else return
  if @line.is_queued(slot) { @line.remove(0, slot) }
  if @accounts.is_waiting(@accounts.bills[task].account) { @accounts.stop_waiting(task) }
  @alarms.clear(slot)
}

pub fn Scheduler.next_event(edit self, deadline: Int) -> Event? {
  proved require @can_finish_emergency_job() and @meets_every_threshold()
  claim if (old self).has_events() { @is_same_moment(old self) }
  claim @has_kept_deadline(old self, deadline)
  claim @delivered == old @delivered + if result is some(event) { [event] } else { [] }
  claim if result is none { @accounts.ledger.now >= deadline and @is_caught_up() }

  while @events.is_empty() {
    invariant @can_finish_emergency_job() and @has_served_since(old self)
    invariant @has_radio_for_messages_since(old self) and @has_kept_deadline(old self, deadline)

    if @accounts.can_start_radio() {
      @judge_start()
    } else if @accounts.is_waiting(:emergency) {
      @drop_waiting_message(@waiting_task(:emergency))
    } else if @accounts.ledger.now >= deadline {
      return none
    } else if @line.first(0) is some(slot) {
      @run(slot, deadline)
    } else {
      @rest(deadline)
    }

    @wake()
  }

  event = try @events.pop_front()
  @delivered = proof_only(@delivered + [event])
  event
}

// Lets time pass while no task wants the processor, for as long as nothing can happen.
fn Scheduler.rest(edit self, deadline: Millis) {
  claim if (old self).can_finish_emergency_job() { @can_finish_emergency_job() }
  claim @has_served_since(old self) and @has_radio_for_messages_since(old self)
  claim if old @accounts.ledger.now < deadline { @has_kept_deadline(old self, deadline) }

  @accounts.skip_repeats(deadline - @accounts.ledger.now)
  @accounts.pass(@quiet_time(deadline))
}

// Turns to the slots that were short of energy, and now either have enough or never will.
inline fn Scheduler.wake(edit self) {
  proved require @can_finish_emergency_job()
  claim @can_finish_emergency_job() and @meets_every_threshold()
  claim @has_served_since(old self) and @has_radio_for_messages_since(old self)
  claim @is_same_moment(old self)

  @enforce_thresholds()
  while @alarms.take_due(@accounts.ledger.flowed()) is some(slot) {
    invariant @has_served_since(old self) and @has_radio_for_messages_since(old self)

    @serve(slot)
  }
}

// Gives the processor to a slot's first task for a millisecond. If no other task wants it, this
// takes all the turns that the task would get in a row.
fn Scheduler.run(edit self, slot: Size, deadline: Millis) {
  proved require @can_finish_emergency_job() and @meets_every_threshold()
  claim @can_finish_emergency_job()
  claim @has_served_since(old self) and @has_radio_for_messages_since(old self)
  claim if old @accounts.ledger.now < deadline { @has_kept_deadline(old self, deadline) }

  task = @tasks.first(slot) else panic("a slot that's in line has a task")
  some(:compute(work)) = @jobs[task] else panic("a slot is only in line for the processor")
  @line.remove(0, slot)

  // The emergency reserve never pays for a millisecond of a job that it can't pay to finish.
  prove if @accounts.bills[task].account is :emergency {
    work.power * work.time <= @accounts.emergency
  }

  @accounts.spend(task, work.power)

  is_alone = @line.first(0) is none and @tasks.is_alone(task)
  extra = if is_alone { @extra_turns(task, work, deadline) } else { no_turns }
  if extra.count > 0 {
    @accounts.pass(extra.last_starts_in)
    @accounts.spend(task, work.power * extra.count)
  }

  @accounts.pass(1)
  left = work.time - extra.count - 1
  if left == 0 {
    @finish(task)
  } else {
    @jobs[task] = :compute(Compute { ..work, time: left })
    if not @tasks.is_alone(task) {
      @tasks.rotate(slot)
      @thresholds.set(slot, threshold(@accounts, @tasks, @jobs, slot))
    }
  }

  // The bill has grown by just what the job has shrunk.
  prove extra.count >= 0 and left >= 0
  prove @accounts.ledger.now > old @accounts.ledger.now + extra.count
  prove time_needed(@jobs[task]) == left
  prove @accounts.ledger.held() <= (old @accounts.ledger).held()
  prove @accounts.bills[task].spent - old @accounts.bills[task].spent
    == work.power * work.time - work.power * left
  prove @standing(task).follows((old self).standing(task), @accounts.radio.startup_cost)
  prove @has_served_since(old self)

  @review(slot)
}

// Turns on the processor that one task takes in bulk, with any pauses for energy between them.
data Turns { count: Int, last_starts_in: Millis }

const no_turns = Turns { count: 0, last_starts_in: 0 }

// A task has just paid for a millisecond, and no other wants the processor. Returns the further
// turns that it gets before anything else happens.
fn Scheduler.extra_turns(self, task: Size, work: Compute, deadline: Millis) -> Turns {
  claim if result.count > 0 {
    result.count <= result.last_starts_in < deadline - @accounts.ledger.now
  }

  // Each of them starts with enough for every threshold.
  claim if result.count > 0 and @accounts.bills[task].account is :reserve(id) {
    work.power * (result.count - 1) + @thresholds.of(id + 1) <= @accounts.ledger.held()
  }

  account = @accounts.bills[task].account
  level = @accounts.level(account)

  // The last turn has to end within the quiet time, so it starts a millisecond before that at most.
  latest_start = @quiet_time(deadline) - 1

  // The steps below need one steady rate. So they only look as far as the taps keep running, unless
  // those are paused already.
  flowing = @accounts.ledger.flow_time(latest_start)
  (span, rate) = if flowing > 0 { (flowing, @accounts.rate(account)) } else { (latest_start, 0) }
  income = level + rate * span
  if income < work.power { return no_turns }

  // There's one turn in a millisecond at most, and the job has just had one. The emergency
  // reserve's payments don't lower the ordinary energy, so no threshold stops those.
  var most = min(span, work.time - 1)
  if account is :reserve(_) { most = @turns_until_threshold(work.power, most) }

  // If each millisecond's inflow pays for the next turn, the task never pauses.
  if rate >= work.power { return Turns { count: most, last_starts_in: most } }

  // Otherwise it gets the turns that its income pays for. The last starts once those before it are
  // over, and enough has flowed in to pay for them all.
  count = min(most, income / work.power)
  missing = count * work.power - level
  Turns {
    count,
    last_starts_in: if missing > 0 { max(count, missing.ceil_div(rate)) } else { count },
  }
}

// How many of these turns an ordinary task can take, up to the one that leaves too little for some
// reserve's floor or first job.
fn Scheduler.turns_until_threshold(self, power: Power, turns: Int) -> Int {
  claim result <= max(turns, 0)
  claim if result > 0 {
    power * (result - 1) + @thresholds.highest() <= @accounts.ledger.held()
  }

  if @thresholds.highest() > @accounts.ordinary_energy() { return 0 }
  spare = @accounts.ordinary_energy() - Int(@thresholds.highest())
  if i128(power) * turns <= spare { turns } else { spare / power + 1 }
}

// Reviews a slot, and then deals with any others that its messages have left too little for.
fn Scheduler.serve(edit self, slot: Size) {
  claim @meets_every_threshold()
  claim if slot == emergency_slot or (old self).can_finish_emergency_job() {
    @can_finish_emergency_job()
  }

  claim @has_served_since(old self) and @has_radio_for_messages_since(old self)
  claim @is_same_moment(old self)

  @review(slot)
  @enforce_thresholds()
}

// Drops jobs and cuts off reserves until the ordinary energy meets every threshold. The task behind
// a dropped job may send a message, and leave too little for others in turn.
inline fn Scheduler.enforce_thresholds(edit self) {
  claim @meets_every_threshold()
  claim if (old self).can_finish_emergency_job() { @can_finish_emergency_job() }
  claim @has_served_since(old self) and @has_radio_for_messages_since(old self)
  claim @is_same_moment(old self)

  while @thresholds.highest() > @accounts.ordinary_energy() {
    invariant @has_served_since(old self) and @has_radio_for_messages_since(old self)

    for slot in @thresholds.above(@accounts.ordinary_energy()) {
      @review(slot)
      @cut_off_if_below_floor(slot - 1)
    }
  }
}

fn Scheduler.cut_off_if_below_floor(edit self, id: Size) {
  claim if (old self).can_finish_emergency_job() { @can_finish_emergency_job() }
  claim @has_served_since(old self) and @has_radio_for_messages_since(old self)
  claim @is_same_moment(old self)

  if @accounts.headroom(id) >= 0 or @accounts.ledger.is_cut_off(id) { return }
  @accounts.cut_off(id)
  slot = slot_of(:reserve(id))
  @thresholds.set(slot, threshold(@accounts, @tasks, @jobs, slot))
  @events.push_back(:cut_off(ReserveId { index: id }))
}

// Finds what a slot has to wait for next. On the way, it drops any of its jobs that can't be paid
// for, and sends any messages that needn't wait. The slot mustn't be waiting for anything yet,
// unless its first job is one to drop.
fn Scheduler.review(edit self, slot: Size) {
  claim if slot == emergency_slot or (old self).can_finish_emergency_job() {
    @can_finish_emergency_job()
  }

  claim @has_served_since(old self) and @has_radio_for_messages_since(old self)
  claim @is_same_moment(old self)

  while @tasks.first(slot) is some(task) {
    // Each pass sends or drops one job, by the rules.
    invariant @has_served_since(old self) and @has_radio_for_messages_since(old self)
    invariant if slot != emergency_slot and (old self).can_finish_emergency_job() {
      @can_finish_emergency_job()
    }

    job = @jobs[task] else panic("a task that's queued has a job")
    account = @accounts.bills[task].account
    missing = job.next_payment() - @accounts.level(account)
    is_unaffordable = match account {
      :emergency => job.cost_to_finish() > @accounts.emergency
      // With no floor, a job that its own reserve can pay for fits. Skipping the sum is faster.
      :reserve(id) =>
        (missing > 0 or @accounts.floors[id] > 0) and job.next_payment() > @accounts.headroom(id)
    }

    if is_unaffordable {
      @interrupt(slot)
      @drop_unaffordable(task)
      continue
    }

    if missing > 0 {
      if @reading_after(missing, @accounts.rate(account)) is some(due) { @alarms.set(slot, due) }
      return
    }

    :send(cost) = job else return @line.push(0, slot)
    if not @accounts.is_radio_awake() { return @accounts.start_waiting(task, cost) }
    @accounts.spend(task, cost)
    @finish(task)
  }
}

// Starts the radio once that leaves every waiting reserve's floor, if the startup is still covered
// without the messages that have to be dropped. The caller doesn't get a turn in between, or it
// could hold up the start forever by submitting those again.
fn Scheduler.judge_start(edit self) {
  proved require @can_finish_emergency_job()
  claim @can_finish_emergency_job()
  claim @has_served_since(old self) and @has_radio_for_messages_since(old self)

  while @accounts.can_start_radio() {
    invariant @has_served_since(old self) and @has_radio_for_messages_since(old self)

    if not @accounts.would_start_break_a_floor() { return @start_radio() }
    @drop_highest_floors()
  }
}

fn Scheduler.drop_highest_floors(edit self) {
  proved require @accounts.is_startup_covered() and @accounts.would_start_break_a_floor()
  proved require @can_finish_emergency_job()
  claim @can_finish_emergency_job()
  claim @has_served_since(old self) and @has_radio_for_messages_since(old self)

  tasks = @accounts.waiting_with_highest_floor().map(id => @waiting_task(:reserve(id)))
  @accounts.note_hold_ups()
  for task in tasks {
    invariant @has_served_since(old self) and @has_radio_for_messages_since(old self)
    invariant every other in tasks { @accounts.has_held_up_radio(other) }

    @drop_waiting_message(task)
  }
}

fn Scheduler.waiting_task(self, account: Account) -> Size {
  @tasks.first(slot_of(account)) else panic("an account that waits for the radio has a task")
}

fn Scheduler.start_radio(edit self) {
  proved require @accounts.is_startup_covered() and @accounts.can_start_within_floors()
  proved require @can_finish_emergency_job()
  claim @can_finish_emergency_job()
  claim @has_served_since(old self) and @is_radio_on()

  @events.push_back(:radio_started)
  senders = @accounts.start_radio()
  spec paid = self
  for at, task in senders {
    invariant @can_finish_emergency_job() or @has_emergency_task(senders)
    invariant every other, _ in paid.jobs {
      earlier = paid.standing(other)
      if senders[..at].has(other) {
        @standing(other) == Standing { ..earlier, job: none, finishes: earlier.finishes + 1 }
      } else {
        @standing(other) == earlier
      }
    }

    @finish(task)
  }

  for at, task in senders {
    invariant @can_finish_emergency_job() or @has_emergency_task(senders[at..])
    invariant @has_served_since(old self)

    @review(slot_of(@accounts.bills[task].account))
  }
}

fn Scheduler.drop_waiting_message(edit self, task: Size) {
  proved require @can_finish_emergency_job() and task < @jobs.size
  proved require match @accounts.bills[task].account {
    :emergency => @accounts.waiting_cost(task) is not none and not @accounts.is_startup_covered()
    :reserve(_) => @may_be_dropped_for_start(task)
  }

  claim @can_finish_emergency_job()
  claim @has_served_since(old self) and @has_radio_for_messages_since(old self)

  slot = slot_of(@accounts.bills[task].account)
  @interrupt(slot)
  @drop_unaffordable(task)
  @review(slot)
}

// What the flow clock will read once some missing energy has come in, or none if it never will.
fn Scheduler.reading_after(self, missing: Energy, rate: Power) -> Millis? {
  if rate == 0 { return none }
  @accounts.ledger.flowed().checked_add(missing.ceil_div(rate))
}

// How long it is until the deadline, the next drain, the next alarm or the radio's start.
fn Scheduler.quiet_time(self, deadline: Millis) -> Millis {
  ledger = @accounts.ledger
  time = min(deadline - ledger.now, ledger.left_in_period)
  due = @next_due() else return time
  wait = due - ledger.flowed()
  if wait < time and ledger.flow_time(wait) == wait { wait } else { time }
}

// The next reading of the flow clock at which something can be paid for.
fn Scheduler.next_due(self) -> Millis? {
  alarm = @alarms.earliest()
  missing = @accounts.radio.startup_cost - @accounts.pooled()
  start = @reading_after(missing, @accounts.ledger.pool_rate()) else return alarm
  min(start, alarm else start)
}

fn Scheduler.finish(edit self, task: Size) {
  proved require @accounts.waiting_cost(task) is none
  claim @ended_only(old self, task)
  claim @events.items() == (old @events).items() + [:finished(TaskId { index: task })]

  @end_job(task)
  @events.push_back(:finished(TaskId { index: task }))
}

fn Scheduler.drop_unaffordable(edit self, task: Size) {
  proved require @accounts.waiting_cost(task) is none
  proved require @is_beyond_emergency_reserve(task)
    or @is_beyond_ordinary_energy(task)
    or @may_be_dropped_for_start(task)
  claim @ended_only(old self, task)
  claim @events.items() == (old @events).items() + [:unaffordable(TaskId { index: task })]
  claim @has_served_since(old self)

  prove if @jobs[task] is some(job) { next_payment(job) <= full_cost(job) }
  @abandon(task)
  @events.push_back(:unaffordable(TaskId { index: task }))
}

// Ends a job that's first in its queue, and won't be finished. What was kept for it mustn't pass to
// the next, or a job that's canceled or dropped would be a way to hoard.
fn Scheduler.abandon(edit self, task: Size) {
  proved require @accounts.waiting_cost(task) is none
  claim @ended_only(old self, task)

  account = @accounts.bills[task].account
  @end_job(task)
  if @tasks.first(slot_of(account)) is not none {
    @accounts.stop_saving(account)
    @accounts.start_saving(account)
  }
}

fn Scheduler.end_job(edit self, task: Size) {
  proved require @accounts.waiting_cost(task) is none
  claim @ended_only(old self, task)

  account = @accounts.bills[task].account
  slot = slot_of(account)
  @jobs[task] = none
  @tasks.remove(slot, task)
  @thresholds.set(slot, threshold(@accounts, @tasks, @jobs, slot))
  if @tasks.first(slot) is none { @accounts.stop_saving(account) }
}
