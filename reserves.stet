// A kernel that treats a simulated handheld's energy as a scheduled resource.
//
// The battery feeds reserves through taps, and a task runs only while its reserve can pay. Energy
// is in nanojoules, power in microwatts and time in milliseconds, so a power times a time is an
// energy.

pub module

import ./kernel/accounts { Accounts }
import ./kernel/jobs
import ./kernel/scheduler { Scheduler }
import ./kernel/units

pub type Energy = units.Energy
pub type Power = units.Power
pub type Millis = units.Millis
pub type Period = units.Period
pub type Radio = accounts.Radio
pub type TaskId = scheduler.TaskId
pub type Job = jobs.Job
pub type Compute = jobs.Compute
pub type Event = scheduler.Event
pub type Busy = scheduler.Busy

pub const millijoule = 1_000_000
pub const joule = 1000 * millijoule
pub const milliwatt = 1000
pub const second = 1000
pub const minute = 60 * second
pub const hour = 60 * minute

pub data Handheld {
  charge: Energy,
  // The part of the charge that only emergency tasks may use.
  emergency: Energy,
  radio: Radio,
  // Energy that leaves the battery in one period drains back at the end of the next, if unused.
  drain_period: Period = 10 * minute,
} where emergency <= charge

// An id means something only to the kernel that returned it. That isn't checked: another kernel may
// panic, or take it for one of its own.
pub type ReserveId = scheduler.ReserveId
pub type TapId { index: Size }

TapId is Equal

// Where a tap takes its energy from. No tap can reach the emergency reserve.
pub type Source = battery | reserve(ReserveId)

pub type RateError = overdrawn(ReserveId) | feeds_itself | too_fast

RateError is Shown {
  fn text(self) -> Text {
    match self {
      :overdrawn(id) => "reserve {id.index} would pass on more power than it receives"
      :feeds_itself => "a tap can't join a reserve to itself"
      :too_fast => "the battery's taps would add up to more power than an Int can hold"
    }
  }
}

pub type GiftError = same_reserve | more_than_held | takes_expired | receiver_cut_off

GiftError is Shown {
  fn text(self) -> Text {
    match self {
      :same_reserve => "a reserve can't give to itself"
      :more_than_held => "a reserve can't give more than it holds"
      :takes_expired => "a reserve can't give energy that has expired"
      :receiver_cut_off => "a reserve that's cut off can't take a gift"
    }
  }
}

type Tap { from: Source, to: ReserveId, rate: Power }

pub type Kernel { scheduler: Scheduler, taps: List<Tap> = [] }
  claim @scheduler.can_finish_emergency_job()
  claim @scheduler.meets_every_threshold()
  claim every pub method {
    @charge() == (old self).charge() and @set_aside() == (old self).set_aside()
  }
  claim every pub method {
    @radio() == (old self).radio() and @drain_period() == (old self).drain_period()
  }
  claim every pub method except [set_floor, add_reserve] { @floors() == (old self).floors() }
  // Only a new floor ends a cut-off.
  claim every pub method except [set_floor] {
    every id: ReserveId { @times_restored(id) == (old self).times_restored(id) }
  }
  // A task is billed only for its own job, and in full. Each job that ends is reported once.
  claim every pub method except [submit, cancel] { @scheduler.has_served_since(old @scheduler) }
  // A message goes only while the radio is on. `run_until` may go on until it's asleep again.
  claim every pub method except [run_until] {
    @scheduler.has_radio_for_messages_since(old @scheduler)
  }
  claim every pub method except [next_event, run_until] {
    @delivered() == (old self).delivered() and @scheduler.is_same_moment(old @scheduler)
  }

pub fn Kernel.new(handheld: Handheld) -> Kernel {
  claim result.charge() == handheld.charge and result.set_aside() == handheld.emergency
  claim result.radio() == handheld.radio and result.drain_period() == handheld.drain_period

  Handheld { charge, emergency, radio, drain_period } = handheld
  Kernel { scheduler: Scheduler.new(Accounts.new(charge, emergency, drain_period, radio)) }
}

// Adds an empty reserve.
pub fn Kernel.add_reserve(edit self) -> ReserveId {
  claim @floors() == (old self).floors() + [0]

  @scheduler.add_reserve()
}

// Adds a tap, which starts to run at once. A failure changes nothing.
pub fn Kernel.add_tap(edit self, from: Source, to: ReserveId, rate: Power) -> TapId
    fails RateError {
  if from == :reserve(to) { fail :feeds_itself }
  @move_power(from, to, rate)
  @taps.push(Tap { from, to, rate })
  TapId { index: @taps.size - 1 }
}

// Changes a tap's rate from now on. A rate of 0 closes it. A failure changes nothing.
pub fn Kernel.set_rate(edit self, id: TapId, rate: Power) fails RateError {
  tap = @taps[id.index]
  @move_power(tap.from, tap.to, rate - tap.rate)
  @taps[id.index].rate = rate
}

// Taps are never visited as time passes. All that's kept of their flow is each reserve's net rate.
fn Kernel.move_power(edit self, from: Source, to: ReserveId, change: Int) fails RateError {
  claim @scheduler.has_served_since(old @scheduler)

  if change < -@net_rate(to) { fail :overdrawn(to) }
  match from {
    :battery => if change > Int.max_value() - @scheduler.accounts.ledger.total_net_rate() {
      fail :too_fast
    }
    :reserve(source) => if change > @net_rate(source) { fail :overdrawn(source) }
  }

  // The side that loses power goes first, so that the total can't overflow in between.
  if change < 0 { @add_power(to, change) }
  if from is :reserve(source) { @add_power(source, -change) }
  if change > 0 { @add_power(to, change) }
}

fn Kernel.add_power(edit self, id: ReserveId, change: Int) {
  @scheduler.set_rate(id.index, @net_rate(id) + change)
}

// Moves the newest of one reserve's energy to another, at once. It keeps its age, so it drains when
// it would have. Expired energy can't be given, and a reserve that's cut off can't take any. A
// failure changes nothing.
pub fn Kernel.give(edit self, from: ReserveId, to: ReserveId, amount: Energy) fails GiftError {
  claim if from == to {
    fails :same_reserve
  } else if amount > (old self).levels()[from.index] {
    fails :more_than_held
  } else if amount > (old self).unexpired(from) {
    fails :takes_expired
  } else if amount > 0 and (old self).is_cut_off(to) {
    fails :receiver_cut_off
  } else {
    succeeds
  }

  claim if fails or amount == 0 { identical(self, old self) }

  // It can't raise what two reserves may spend between them, or hold with no job.
  claim if succeeds {
    @scheduler.accounts.ledger.has_passed_on_inflow(
      old @scheduler.accounts.ledger,
      from.index,
      to.index,
      amount,
    )
  }

  if from == to { fail :same_reserve }
  if amount > @level(from) { fail :more_than_held }
  if amount > @givable(from) { fail :takes_expired }
  if amount == 0 { return }
  if @is_cut_off(to) { fail :receiver_cut_off }
  @scheduler.give(from.index, to.index, amount)
}

// Sets the ordinary energy that a reserve's tasks must leave for others, which starts at 0. It may
// be any amount, and takes effect at once.
//
// While the ordinary energy is below its floor, the reserve is cut off: it holds nothing, and the
// power that it would keep stays in the battery. Each time that begins, there's a `cut_off` event.
pub fn Kernel.set_floor(edit self, id: ReserveId, floor: Energy) {
  claim @floors() == (old self).floors().with_item_at(id.index, floor)
  claim every other: ReserveId {
    is_restored =
      other == id and (old self).is_cut_off(id) and floor <= (old self).ordinary_energy()
    @times_restored(other) == (old self).times_restored(other) + Int(is_restored)
  }

  @scheduler.set_floor(id.index, floor)
}

// Adds a task that draws on a reserve. Tasks that share a reserve take turns, and while the one
// whose turn it is has to wait, so do the others.
pub fn Kernel.add_task(edit self, id: ReserveId) -> TaskId {
  claim @draws_on(result, id) and not @is_emergency_task(result)

  @scheduler.add_task(:reserve(id.index))
}

// Adds a task that draws on the emergency reserve. No other kind of task can. It never waits for
// energy: whenever a job comes up for a turn and the reserve can't pay for all that's left of it,
// it's dropped, with an `unaffordable` event.
pub fn Kernel.add_emergency_task(edit self) -> TaskId {
  claim @is_emergency_task(result)

  @scheduler.add_task(:emergency)
}

// Gives a task a job. It only starts once its reserve can pay, and pauses whenever it can't. An
// ordinary job is dropped, with an `unaffordable` event, if it's first in its reserve and its next
// payment plus that reserve's floor is more than the ordinary energy. So is a message that waits
// for the radio, if the start would leave less than that floor, and no waiting reserve's is higher.
pub fn Kernel.submit(edit self, task: TaskId, job: Job) fails Busy {
  claim fails == ((old self).job(task) is not none)
  claim if fails { identical(self, old self) }
  claim if succeeds {
    @scheduler.has_served_since_change(old @scheduler, task.index, job)
  }

  claim if job is :send(_) and @scheduler.has_finished_since(old @scheduler, task.index) {
    @scheduler.is_radio_on()
  }

  @scheduler.submit(task, job)
}

// Drops what's left of a task's job, and returns whether it had one.
pub fn Kernel.cancel(edit self, task: TaskId) -> ignorable Bool {
  claim @scheduler.has_served_since_change(old @scheduler, task.index, none)

  @scheduler.cancel(task)
}

// Lets time pass until something happens, so that the caller can react at that moment. Returns none
// once it has reached the deadline and there's nothing more to report.
pub fn Kernel.next_event(edit self, deadline: Int) -> Event? {
  claim @delivered() == (old self).delivered() + if result is some(event) { [event] } else { [] }

  // An event is returned at the moment when it happened.
  claim if (old @scheduler).has_events() { @scheduler.is_same_moment(old @scheduler) }
  claim @scheduler.has_kept_deadline(old @scheduler, deadline)
  claim if result is none { @now() >= deadline and @scheduler.is_caught_up() }

  @scheduler.next_event(deadline)
}

// Lets time pass until the deadline, and returns all that happened.
pub fn Kernel.run_until(edit self, deadline: Int) -> ignorable List<Event> {
  claim @delivered() == (old self).delivered() + result
  claim @now() == max((old self).now(), deadline) and @scheduler.is_caught_up()

  var events = List<Event>()
  while @next_event(deadline) is some(event) {
    invariant @scheduler.has_served_since(old @scheduler)

    events.push(event)
  }

  events
}

// The time since the kernel was made.
pub fn Kernel.now(self) -> Millis { @scheduler.accounts.ledger.now }

// The energy that's in no reserve yet, or has drained back.
pub fn Kernel.battery(self) -> Energy { @scheduler.accounts.ledger.battery }

// What's left in the emergency reserve.
pub fn Kernel.emergency(self) -> Energy { @scheduler.accounts.emergency }

// What's in the battery and all the reserves, without the emergency reserve.
pub fn Kernel.ordinary_energy(self) -> Energy {
  claim result == @battery() + @levels().sum()

  @scheduler.accounts.ordinary_energy()
}

pub fn Kernel.floor(self, id: ReserveId) -> Energy { @scheduler.accounts.floors[id.index] }

// Whether the ordinary energy is below a reserve's floor.
pub fn Kernel.is_cut_off(self, id: ReserveId) -> Bool {
  @scheduler.accounts.ledger.is_cut_off(id.index)
}

pub fn Kernel.level(self, id: ReserveId) -> Energy {
  claim result == @levels()[id.index]

  @scheduler.accounts.ledger.level(id.index)
}

// The most that a reserve may give, which is all that it holds apart from expired energy.
pub fn Kernel.givable(self, id: ReserveId) -> Energy {
  claim result == @unexpired(id)

  @scheduler.accounts.ledger.givable(id.index)
}

// The rates of the taps into a reserve, less the rates of those out of it, even if it's cut off.
pub fn Kernel.net_rate(self, id: ReserveId) -> Power {
  @scheduler.accounts.ledger.net_rate(id.index)
}

// The energy that all the tasks have spent.
pub fn Kernel.spent(self) -> Energy { @scheduler.accounts.spent }

pub fn Kernel.spent_by(self, task: TaskId) -> Energy { @scheduler.accounts.bills[task.index].spent }

// What's left of a task's job, or none if it has no job.
pub fn Kernel.job(self, task: TaskId) -> Job? { @scheduler.job(task) }

pub fn Kernel.is_radio_awake(self) -> Bool { @scheduler.accounts.is_radio_awake() }

// What the tasks that wait for the radio offer toward its startup. It's still in their reserves.
pub fn Kernel.pooled(self) -> Energy { @scheduler.accounts.pooled() }

// No energy appears or vanishes.
pub proof fn energy_is_conserved(kernel: Kernel) {
  claim kernel.spent() + kernel.battery() + kernel.emergency() + kernel.levels().sum()
    == kernel.charge()
}

// Nor is any borrowed.
pub proof fn no_reserve_is_overdrawn(kernel: Kernel) {
  claim every level in kernel.levels() { level >= 0 }
}

// Ordinary tasks never draw on the emergency reserve, however much they ask for.
pub proof fn emergency_reserve_is_safe(kernel: Kernel) {
  claim kernel.emergency() == kernel.set_aside() - kernel.spent_in_emergencies()
  claim kernel.spent() - kernel.spent_in_emergencies() <= kernel.charge() - kernel.set_aside()
}

// Nor on another task's reserve. All that a reserve's tasks have spent came through its own taps,
// or was given to it.
pub proof fn tasks_live_on_their_own_reserve(kernel: Kernel, id: ReserveId) {
  claim if kernel.levels().get(id.index) is some(level) {
    kernel.spent_from(id) + level <= kernel.total_inflow(id)
  }
}

// A reserve with no job holds at most what came in during this drain period and the last.
pub proof fn no_reserve_hoards(kernel: Kernel, id: ReserveId) {
  claim if not kernel.has_job_for(id) and kernel.levels().get(id.index) is some(level) {
    level <= kernel.recent_inflow(id)
  }
}

// A reserve is cut off just while its floor is above the ordinary energy. It then holds nothing,
// and has no job.
pub proof fn nothing_is_left_below_a_floor(kernel: Kernel, id: ReserveId) {
  claim if kernel.levels().get(id.index) is some(level) {
    kernel.is_cut_off(id) == (kernel.floor(id) > kernel.ordinary_energy())
      and if kernel.is_cut_off(id) { level == 0 and not kernel.has_job_for(id) }
  }
}

// There's one `cut_off` event for each cut-off that has ended, and one for any that hasn't.
pub proof fn each_cut_off_is_reported_once(kernel: Kernel, id: ReserveId) {
  claim if id.index < kernel.levels().size {
    kernel.reported_cut_offs(id) == kernel.times_restored(id) + Int(kernel.is_cut_off(id))
  }
}

// What counts toward the radio's startup is what the waiting tasks hold beyond their own messages.
pub proof fn only_spare_energy_is_pooled(kernel: Kernel) {
  claim kernel.pooled() == kernel.spare_energy()

  kernel.scheduler.pools_spare_energy()
}

// There's one `radio_started` event for each start that was paid for.
pub proof fn each_reported_start_was_paid_for(kernel: Kernel) {
  claim kernel.reported_starts() == kernel.paid_starts()
}

// The claims above are written in terms of these definitions, which are never compiled.

pub spec fn Kernel.charge(self) -> Int { @scheduler.accounts.charge }

pub spec fn Kernel.set_aside(self) -> Int { @scheduler.accounts.set_aside }

pub spec fn Kernel.radio(self) -> Radio { @scheduler.accounts.radio }

pub spec fn Kernel.drain_period(self) -> Int { @scheduler.accounts.ledger.drain_period }

pub spec fn Kernel.levels(self) -> [Int] { @scheduler.accounts.ledger.levels() }

pub spec fn Kernel.unexpired(self, id: ReserveId) -> Int {
  @scheduler.accounts.ledger.unexpired(id.index)
}

pub spec fn Kernel.floors(self) -> [Energy] { @scheduler.accounts.floors }

pub spec fn Kernel.is_emergency_task(self, task: TaskId) -> Bool {
  @scheduler.accounts.bills.get(task.index) is some(bill) and bill.account is :emergency
}

pub spec fn Kernel.spent_in_emergencies(self) -> Int {
  @scheduler.accounts.bills.sum(bill => if bill.account is :emergency { bill.spent } else { 0 })
}

pub spec fn Kernel.has_job_for(self, id: ReserveId) -> Bool {
  @scheduler.has_job_for(:reserve(id.index))
}

pub spec fn Kernel.draws_on(self, task: TaskId, id: ReserveId) -> Bool {
  @scheduler.accounts.bills.get(task.index) is some(bill) and bill.account == :reserve(id.index)
}

pub spec fn Kernel.spent_from(self, id: ReserveId) -> Int {
  accounts.billed_to(@scheduler.accounts.bills, id.index)
}

pub spec fn Kernel.total_inflow(self, id: ReserveId) -> Int {
  @scheduler.accounts.ledger.total_inflow(id.index)
}

pub spec fn Kernel.recent_inflow(self, id: ReserveId) -> Int {
  @scheduler.accounts.ledger.recent_inflow(id.index)
}

pub spec fn Kernel.spare_energy(self) -> Int { @scheduler.spare_energy() }

// All the events that `next_event` has returned.
pub spec fn Kernel.delivered(self) -> [Event] { @scheduler.delivered }

// This includes any that the caller has yet to read.
pub spec fn Kernel.reported_starts(self) -> Int { @scheduler.count_events(:radio_started) }

pub spec fn Kernel.paid_starts(self) -> Int { @scheduler.accounts.starts.times }

pub spec fn Kernel.reported_cut_offs(self, id: ReserveId) -> Int {
  @scheduler.count_events(:cut_off(id))
}

pub spec fn Kernel.times_restored(self, id: ReserveId) -> Int {
  @scheduler.accounts.times_restored(id.index)
}
