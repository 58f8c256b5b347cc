import reserves {
  Compute, Energy, Event, Handheld, Job, Kernel, Millis, Period, Power, Radio, ReserveId, TaskId,
}
import reserves { hour, joule, milliwatt, second }

pub const day = 24 * hour
pub const microjoule = 1000
pub const watt = 1000 * milliwatt

// A kernel with 500 in its emergency reserve, and the given amount in its battery.
pub fn small_kernel(battery: Energy = 10_000, drain_period: Period = 1000) -> Kernel {
  radio = Radio { startup_cost: 300, awake_for: 20 }
  Kernel.new(Handheld { charge: battery + 500, emergency: 500, radio, drain_period })
}

// A handheld of a realistic size.
pub fn field_kernel(emergency: Energy = 60 * joule, awake_for: Millis = 20 * second) -> Kernel {
  radio = Radio { startup_cost: 9 * joule, awake_for }
  Kernel.new(Handheld { charge: 36_000 * joule, emergency, radio })
}

pub fn fed_reserve(edit kernel: Kernel, rate: Power) -> ReserveId {
  id = kernel.add_reserve()
  _ = kernel.add_tap(:battery, id, rate)
  id
}

// A reserve and its one task.
pub data App { reserve: ReserveId, task: TaskId }

// It has no tap if the rate is 0.
pub fn add_app(edit kernel: Kernel, rate: Power, floor: Energy = 0) -> App {
  reserve = if rate > 0 { fed_reserve(edit kernel, rate) } else { kernel.add_reserve() }
  expect kernel.floor(reserve) == 0
  kernel.set_floor(reserve, floor)
  App { reserve, task: kernel.add_task(reserve) }
}

// A field kernel with two apps, of which the first gets 100 mW.
pub fn two_apps(second_rate: Power = 0) -> (Kernel, App, App) {
  var kernel = field_kernel()
  a = add_app(edit kernel, 100 * milliwatt)
  b = add_app(edit kernel, second_rate)
  (kernel, a, b)
}

// Adds a task with a reserve of its own, and gives it a job.
pub fn start(edit kernel: Kernel, rate: Power, job: Job) -> TaskId {
  task = kernel.add_task(fed_reserve(edit kernel, rate))
  kernel.submit(task, job)
  task
}

pub fn compute(power: Power, time: Millis) -> Job { :compute(Compute { power, time }) }

// The events up to the deadline, each with its time.
pub fn timeline(edit kernel: Kernel, deadline: Int) -> List<(Int, Event)> {
  var events = List<(Int, Event)>()
  while kernel.next_event(deadline) is some(event) { events.push((kernel.now(), event)) }
  events
}
