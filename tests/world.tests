// A kernel that's given random calls, beside a note of what its caller has set up. The tests that
// use it judge the kernel by the rules alone, so they can catch a mistake that the model shares.
import random { Rng }
import reserves { Event, Handheld, Job, Kernel, ReserveId, Source, TapId, TaskId }
import ./draws { random_floor, random_handheld, random_payment }
import ./helpers { compute, timeline }

pub data Tap { id: TapId, from: Source, to: ReserveId, rate: Int }

// An emergency task has no reserve.
pub data Task { id: TaskId, reserve: ReserveId? }

pub data World {
  handheld: Handheld,
  kernel: Kernel,
  has_floors: Bool = false,
  has_gifts: Bool = false,
  reserves: List<ReserveId> = [],
  taps: List<Tap> = [],
  tasks: List<Task> = [],
}

pub type Call =
  | set_rate(Int, Int)
  | set_floor(ReserveId, Int)
  | give(ReserveId, ReserveId, Int)
  | submit(TaskId, Job)
  | cancel(TaskId)
  | wait(Int)

pub fn random_world(edit rng: Rng, has_floors: Bool = false, has_gifts: Bool = false) -> World {
  (handheld, _) = random_handheld(edit rng)
  var world = World { handheld, kernel: Kernel.new(handheld), has_floors, has_gifts }
  for _ in 0..=rng.below(4) {
    id = world.kernel.add_reserve()
    world.reserves.push(id)
    world.add_tap(:battery, id, 1 + rng.below(5))
    for _ in 0..=rng.below(3) { world.add_task(id) }
    other = world.reserves[rng.below(world.reserves.size)]
    if other != id { world.add_tap(:reserve(other), id, 0) }
  }

  for _ in 0..rng.below(3) { world.add_task(none) }
  world
}

pub fn World.add_tap(edit self, from: Source, to: ReserveId, rate: Int) {
  @taps.push(Tap { id: @kernel.add_tap(from, to, rate), from, to, rate })
}

pub fn World.add_task(edit self, reserve: ReserveId?) {
  id = if reserve is some(own) { @kernel.add_task(own) } else { @kernel.add_emergency_task() }
  @tasks.push(Task { id, reserve })
}

pub fn World.ordinary_energy(self, kernel: Kernel) -> Int {
  kernel.battery() + @reserves.sum(id => kernel.level(id))
}

pub fn World.two_reserves(self, edit rng: Rng) -> (ReserveId, ReserveId) {
  first = rng.below(@reserves.size)
  (@reserves[first], @reserves[(first + 1 + rng.below(@reserves.size - 1)) % @reserves.size])
}

// It only gives a job to a task that has none.
pub fn World.random_call(self, edit rng: Rng, longest_wait: Int) -> Call {
  ordinary = @ordinary_energy(@kernel)
  if @has_floors and rng.below(8) == 0 {
    id = @reserves[rng.below(@reserves.size)]
    in_use = @reserves.map(other => @kernel.floor(other))
    return :set_floor(id, random_floor(edit rng, ordinary, in_use, high: [ordinary + 1]))
  }

  if @has_gifts and @reserves.size > 1 and rng.below(5) == 0 {
    (from, to) = @two_reserves(edit rng)
    limit = if rng.below(3) == 0 { @kernel.level(from) } else { @kernel.givable(from) }
    return :give(from, to, [limit, rng.below(limit + 1)][rng.below(2)])
  }

  task = @tasks[rng.below(@tasks.size)].id
  payment = random_payment(edit rng, ordinary)
  match rng.below(10) {
    0 => :set_rate(rng.below(@taps.size), rng.below(6))
    1 => :cancel(task)
    2 | 3 if @kernel.job(task) is none => :submit(task, :send(payment))
    4 | 5 if @kernel.job(task) is none => :submit(task, compute(payment, rng.below(12)))
    else => :wait(rng.below([4, longest_wait][rng.below(2)]))
  }
}

// What came of a call. It has the events up to the call's end, each with its time.
pub data Outcome { is_refused: Bool = false, events: List<(Int, Event)> }

pub fn World.apply(edit self, call: Call) -> Outcome {
  var deadline = @kernel.now(), is_refused = false
  match call {
    :set_rate(tap, rate) => @set_rate(tap, rate) catch :overdrawn(_) { is_refused = true }
    :set_floor(id, floor) => @kernel.set_floor(id, floor)
    :give(from, to, amount) => {
      @kernel.give(from, to, amount) catch :takes_expired | :receiver_cut_off { is_refused = true }
    }
    :submit(task, job) => @kernel.submit(task, job)
    :cancel(task) => _ = @kernel.cancel(task)
    :wait(time) => deadline += time
  }

  Outcome { is_refused, events: timeline(edit @kernel, deadline) }
}

fn World.set_rate(edit self, tap: Int, rate: Int) {
  @kernel.set_rate(@taps[tap].id, rate)
  @taps[tap].rate = rate
}

pub fn expect_same(one: World, other: World) {
  (left, right) = (one.kernel, other.kernel)
  expect left.now() == right.now() and left.is_radio_awake() == right.is_radio_awake()
  expect left.battery() == right.battery() and left.emergency() == right.emergency()
  expect left.pooled() == right.pooled()
  for id in one.reserves {
    expect left.level(id) == right.level(id) and left.is_cut_off(id) == right.is_cut_off(id)
    expect left.givable(id) == right.givable(id)
  }

  for task in one.tasks {
    expect left.spent_by(task.id) == right.spent_by(task.id)
    expect left.job(task.id) == right.job(task.id)
  }
}

// One call, or one millisecond, as its caller saw it.
pub data Step {
  call: Call,
  before: Kernel,
  after: Kernel,
  events: List<Event>,
  taps: List<Tap>,
  is_refused: Bool,
}

// Makes random calls, and stops in every millisecond.
pub fn World.random_steps(edit self, edit rng: Rng) -> List<Step> {
  var steps = List<Step>()
  for _ in 0..100 {
    call = @random_call(edit rng, longest_wait: 30)
    if call is :wait(time) {
      for _ in 0..time { steps.push(@step(:wait(1))) }
    } else {
      steps.push(@step(call))
    }
  }

  steps
}

fn World.step(edit self, call: Call) -> Step {
  before = copy @kernel
  Outcome { is_refused, events } = @apply(call)
  Step {
    call,
    before,
    after: @kernel,
    events: events.map(((_, event)) => event),
    taps: @taps,
    is_refused,
  }
}

pub fn World.tasks_of(self, reserve: ReserveId?) -> List<TaskId> {
  @tasks.filter(task => task.reserve == reserve).map(task => task.id)
}

pub fn World.ends_period(self, step: Step) -> Bool {
  step.after.now() / @handheld.drain_period > step.before.now() / @handheld.drain_period
}

pub fn Step.billed(self, task: TaskId) -> Int { @after.spent_by(task) - @before.spent_by(task) }

// The job that a task had as the step began, or was given by it.
pub fn Step.job(self, task: TaskId) -> Job? {
  if @call is :submit(given, job) and given == task { job } else { @before.job(task) }
}

pub fn next_payment(job: Job?) -> Int {
  match job else panic("the task has a job") {
    :compute(work) => work.power
    :send(cost) => cost
  }
}

// How many milliseconds of its compute job a task has been through.
pub fn Step.turns(self, task: TaskId) -> Int {
  some(:compute(work)) = @job(task) else return 0
  if @after.job(task) is some(:compute(left)) { return work.time - left.time }
  if @events.has(:finished(task)) { return work.time }

  // A job that had a turn may have been dropped just afterward.
  if @billed(task) > 0 and @events.has(:unaffordable(task)) { 1 } else { 0 }
}
