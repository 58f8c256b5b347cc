// What a floor does, on a handheld of a realistic size. Its ordinary energy is 35,940 J.
import reserves { Energy, Kernel, Power, ReserveId, TaskId }
import reserves { hour, joule, millijoule, milliwatt, minute, second }
import ./helpers { compute, fed_reserve, field_kernel, start, timeline }

const day = 24 * hour
const watt = 1000 * milliwatt

data App { reserve: ReserveId, task: TaskId }

fn add_app(edit kernel: Kernel, rate: Power, floor: Energy = 0) -> App {
  reserve = fed_reserve(edit kernel, rate)
  expect kernel.floor(reserve) == 0
  kernel.set_floor(reserve, floor)
  App { reserve, task: kernel.add_task(reserve) }
}

test "a job stops at its reserve's floor, and leaves the rest for others" {
  var kernel = field_kernel()
  a = add_app(edit kernel, watt, floor: 12_000 * joule)
  b = add_app(edit kernel, 100 * milliwatt)
  kernel.submit(a.task, compute(watt, day))
  expect timeline(edit kernel, 24_000_000) == [(23_940_001, :unaffordable(a.task))]
  expect kernel.spent_by(a.task) == 23_940 * joule and kernel.ordinary_energy() == 12_000 * joule
  expect not kernel.is_cut_off(a.reserve)

  kernel.submit(b.task, compute(400 * milliwatt, 3 * second))
  expect kernel.next_event(day) == :cut_off(a.reserve) and kernel.now() == 24_000_001
  expect kernel.is_cut_off(a.reserve) and kernel.level(a.reserve) == 0
  expect timeline(edit kernel, day) == [(24_003_000, :finished(b.task))]
  expect kernel.level(a.reserve) == 0
}

test "a job that's in line for the processor is dropped, though its reserve holds enough" {
  var kernel = field_kernel()
  a = add_app(edit kernel, watt, floor: 35_939 * joule)
  b = add_app(edit kernel, watt)
  kernel.run_until(1000)
  for app in [a, b] { kernel.submit(app.task, compute(watt, 10 * second)) }
  expect timeline(edit kernel, day)
    == [(2000, :unaffordable(a.task)), (2001, :cut_off(a.reserve)), (11_500, :finished(b.task))]
  expect kernel.spent_by(a.task) == 500 * millijoule
}

test "so is a message that's waiting for the radio, and its offer goes with it" {
  var kernel = field_kernel()
  a = add_app(edit kernel, 10 * milliwatt, floor: 35_930 * joule)
  kernel.submit(a.task, :send(10 * millijoule))
  b = start(edit kernel, watt, compute(watt, minute))
  expect timeline(edit kernel, 9991) == [] and kernel.pooled() == 89_910_000
  expect timeline(edit kernel, 9992) == [(9992, :unaffordable(a.task))] and kernel.pooled() == 0
  expect timeline(edit kernel, day) == [(10_002, :cut_off(a.reserve)), (60_001, :finished(b))]
  expect kernel.pooled() == 0
}

test "a new floor drops a job at once, unless it leaves just enough for the next payment" {
  var kernel = field_kernel()
  a = add_app(edit kernel, each(0, watt))
  kernel.run_until(1000)
  kernel.submit(a.task, each(compute(watt, 5), :send(millijoule)))
  kernel.set_floor(a.reserve, 35_940 * joule - millijoule)
  expect kernel.job(a.task) is not none

  kernel.set_floor(a.reserve, 35_940 * joule - millijoule + 1)
  expect kernel.job(a.task) is none
  expect timeline(edit kernel, day) == [(1000, :unaffordable(a.task))] and kernel.spent() == 0
}

test "a floor and a payment may add up to more than the largest Int" {
  var kernel = field_kernel()
  a = add_app(edit kernel, watt, floor: joule)
  kernel.submit(a.task, :send(Int.max_value()))
  expect kernel.run_until(0) == [:unaffordable(a.task)]
}

test "a reserve that's cut off still passes power on, and fills from empty once it's restored" {
  var kernel = field_kernel()
  (a, b) = (fed_reserve(edit kernel, 110 * milliwatt), kernel.add_reserve())
  tap = kernel.add_tap(:reserve(a), b, 10 * milliwatt)
  kernel.run_until(100 * second)
  kernel.set_floor(a, 40_000 * joule)
  expect kernel.battery() == 35_939 * joule
  expect timeline(edit kernel, 200 * second) == [(100_000, :cut_off(a))]
  expect kernel.level(a) == 0 and kernel.level(b) == 2 * joule
  expect kernel.battery() == 35_938 * joule and kernel.net_rate(a) == 100 * milliwatt
  expect kernel.set_rate(tap, 111 * milliwatt) fails :overdrawn(_)

  kernel.set_floor(a, 0)
  expect kernel.run_until(300 * second) == [] and not kernel.is_cut_off(a)
  expect kernel.level(a) == 10 * joule and kernel.level(b) == 3 * joule

  kernel.set_floor(a, 40_000 * joule)
  expect timeline(edit kernel, day) == [(300_000, :cut_off(a))]
}

test "its power doesn't pause the taps, and it can't even send a free message" {
  var kernel = field_kernel()
  a = add_app(edit kernel, 1000 * watt, floor: 40_000 * joule)
  kernel.submit(a.task, :send(0))
  b = start(edit kernel, 100 * milliwatt, compute(100 * milliwatt, hour))
  expect timeline(edit kernel, day)
    == [(0, :cut_off(a.reserve)), (0, :unaffordable(a.task)), (3_600_001, :finished(b))]
}

test "its power still counts toward the most that the taps may add up to" {
  var kernel = field_kernel()
  _ = add_app(edit kernel, Int.max_value(), floor: 40_000 * joule)
  other = kernel.add_reserve()
  expect kernel.add_tap(:battery, other, 1) fails :too_fast
}

test "an empty reserve with a floor is a low-battery warning, which an upload doesn't set off" {
  var kernel = field_kernel()
  a = add_app(edit kernel, 100 * milliwatt)
  warning = kernel.add_reserve()
  kernel.set_floor(warning, 35_940 * joule)
  upload = kernel.add_emergency_task()
  kernel.submit(upload, :send(45 * joule))
  expect timeline(edit kernel, 10_000) == [(0, :radio_started), (0, :finished(upload))]
  expect not kernel.is_cut_off(warning)

  kernel.submit(a.task, :send(joule))
  expect timeline(edit kernel, day) == [(10_000, :finished(a.task)), (10_000, :cut_off(warning))]
}

test "a cut-off is reported once each time that it begins, even if it's over by then" {
  var kernel = field_kernel()
  a = add_app(edit kernel, watt, floor: 40_000 * joule)
  kernel.set_floor(a.reserve, each(35_940 * joule + 1, Int.max_value()))
  kernel.submit(a.task, compute(watt, 0))
  expect kernel.run_until(0) == [:cut_off(a.reserve), :finished(a.task)]

  for floor in [35_940, 35_941, 35_940] { kernel.set_floor(a.reserve, floor * joule) }
  expect not kernel.is_cut_off(a.reserve) and kernel.run_until(day) == [:cut_off(a.reserve)]
}
