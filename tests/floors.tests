// What a floor does, on a handheld of a realistic size. Its ordinary energy is 35,940 J.
import reserves { Energy, Kernel, Power, ReserveId, TaskId }
import reserves { hour, joule, millijoule, milliwatt, minute, second }
import ./helpers { compute, fed_reserve, field_kernel, start, timeline }

const day = 24 * hour
const watt = 1000 * milliwatt

data App { reserve: ReserveId, task: TaskId }

fn add_app(edit kernel: Kernel, rate: Power, floor: Energy = 0) -> App {
  reserve = fed_reserve(edit kernel, rate)
  expect kernel.floor(reserve) == 0
  kernel.set_floor(reserve, floor)
  App { reserve, task: kernel.add_task(reserve) }
}

test "a job stops at its reserve's floor, and leaves the rest for others" {
  var kernel = field_kernel()
  a = add_app(edit kernel, watt, floor: 12_000 * joule)
  b = add_app(edit kernel, 100 * milliwatt)
  kernel.submit(a.task, compute(watt, day))
  expect timeline(edit kernel, 24_000_000) == [(23_940_001, :unaffordable(a.task))]
  expect kernel.spent_by(a.task) == 23_940 * joule and kernel.ordinary_energy() == 12_000 * joule

  kernel.submit(b.task, compute(400 * milliwatt, 3 * second))
  expect timeline(edit kernel, day) == [(24_003_000, :finished(b.task))]
}

test "a job that's in line for the processor is dropped, though its reserve holds enough" {
  var kernel = field_kernel()
  a = add_app(edit kernel, watt, floor: 35_939 * joule)
  b = add_app(edit kernel, watt)
  kernel.run_until(1000)
  for app in [a, b] { kernel.submit(app.task, compute(watt, 10 * second)) }
  expect timeline(edit kernel, day) == [(2000, :unaffordable(a.task)), (11_500, :finished(b.task))]
  expect kernel.spent_by(a.task) == 500 * millijoule
}

test "so is a message that's waiting for the radio, and its offer goes with it" {
  var kernel = field_kernel()
  a = add_app(edit kernel, 10 * milliwatt, floor: 35_930 * joule)
  kernel.submit(a.task, :send(10 * millijoule))
  b = start(edit kernel, watt, compute(watt, minute))
  expect timeline(edit kernel, 9991) == [] and kernel.pooled() == 89_910_000
  expect timeline(edit kernel, 9992) == [(9992, :unaffordable(a.task))] and kernel.pooled() == 0
  expect timeline(edit kernel, day) == [(60_001, :finished(b))] and kernel.pooled() == 0
}

test "a new floor drops a job at once, unless it leaves just enough for the next payment" {
  var kernel = field_kernel()
  a = add_app(edit kernel, each(0, watt))
  kernel.run_until(1000)
  kernel.submit(a.task, each(compute(watt, 5), :send(millijoule)))
  kernel.set_floor(a.reserve, 35_940 * joule - millijoule)
  expect kernel.job(a.task) is not none

  kernel.set_floor(a.reserve, 35_940 * joule - millijoule + 1)
  expect kernel.job(a.task) is none
  expect timeline(edit kernel, day) == [(1000, :unaffordable(a.task))] and kernel.spent() == 0
}

test "a floor and a payment may add up to more than the largest Int" {
  var kernel = field_kernel()
  a = add_app(edit kernel, watt, floor: joule)
  kernel.submit(a.task, :send(Int.max_value()))
  expect kernel.run_until(0) == [:unaffordable(a.task)]
}
