// What a floor does, on a handheld of a realistic size. Its ordinary energy is 35,940 J.
import reserves { Kernel, hour, joule, millijoule, milliwatt, minute, second }
import ./helpers { App, add_app, compute, day, fed_reserve, field_kernel, start, timeline, watt }

test "a job stops at its reserve's floor, and leaves the rest for others" {
  var kernel = field_kernel()
  a = add_app(edit kernel, watt, floor: 12_000 * joule)
  b = add_app(edit kernel, 100 * milliwatt)
  kernel.submit(a.task, compute(watt, day))
  expect timeline(edit kernel, 24_000_000) == [(23_940_001, :unaffordable(a.task))]
  expect kernel.spent_by(a.task) == 23_940 * joule and kernel.ordinary_energy() == 12_000 * joule
  expect not kernel.is_cut_off(a.reserve)

  kernel.submit(b.task, compute(400 * milliwatt, 3 * second))
  expect kernel.next_event(day) == :cut_off(a.reserve) and kernel.now() == 24_000_001
  expect kernel.is_cut_off(a.reserve) and kernel.level(a.reserve) == 0
  expect timeline(edit kernel, day) == [(24_003_000, :finished(b.task))]
  expect kernel.level(a.reserve) == 0
}

test "a job in line for the processor is dropped for its floor, though its reserve holds enough" {
  var kernel = field_kernel()
  a = add_app(edit kernel, watt, floor: 35_939 * joule)
  b = add_app(edit kernel, watt)
  kernel.run_until(1000)
  for app in [a, b] { kernel.submit(app.task, compute(watt, 10 * second)) }
  expect timeline(edit kernel, day)
    == [(2000, :unaffordable(a.task)), (2001, :cut_off(a.reserve)), (11_500, :finished(b.task))]
  expect kernel.spent_by(a.task) == 500 * millijoule
}

test "a message that waits for the radio is dropped for its floor, and its offer goes with it" {
  var kernel = field_kernel()
  a = add_app(edit kernel, 10 * milliwatt, floor: 35_930 * joule)
  kernel.submit(a.task, :send(10 * millijoule))
  b = start(edit kernel, watt, compute(watt, minute))
  expect timeline(edit kernel, 9991) == [] and kernel.pooled() == 89_910_000
  expect timeline(edit kernel, 9992) == [(9992, :unaffordable(a.task))] and kernel.pooled() == 0
  expect timeline(edit kernel, day) == [(10_002, :cut_off(a.reserve)), (60_001, :finished(b))]
  expect kernel.pooled() == 0
}

test "a new floor drops a job at once, unless it leaves just enough for the next payment" {
  var kernel = field_kernel()
  a = add_app(edit kernel, each(0, watt))
  kernel.run_until(1000)
  kernel.submit(a.task, each(compute(watt, 5), :send(millijoule)))
  kernel.set_floor(a.reserve, 35_940 * joule - millijoule)
  expect kernel.job(a.task) is not none

  kernel.set_floor(a.reserve, 35_940 * joule - millijoule + 1)
  expect kernel.job(a.task) is none
  expect timeline(edit kernel, day) == [(1000, :unaffordable(a.task))] and kernel.spent() == 0
}

test "a floor and a payment may add up to more than the largest Int" {
  var kernel = field_kernel()
  a = add_app(edit kernel, watt, floor: joule)
  kernel.submit(a.task, :send(Int.max_value()))
  expect kernel.run_until(0) == [:unaffordable(a.task)]
}

test "a floor isn't passed along a tap" {
  var kernel = field_kernel()
  a = add_app(edit kernel, 110 * milliwatt, floor: 35_900 * joule)
  b = add_app(edit kernel, 0)
  _ = kernel.add_tap(:reserve(a.reserve), b.reserve, 100 * milliwatt)
  kernel.submit(b.task, compute(100 * milliwatt, 10 * minute))
  expect timeline(edit kernel, day)
    == [(400_002, :cut_off(a.reserve)), (600_001, :finished(b.task))]
  expect kernel.spent_by(b.task) == 60 * joule and kernel.ordinary_energy() == 35_880 * joule
}

test "a floor doesn't limit savings" {
  var kernel = field_kernel()
  apps = List.filled_by(2, _ => add_app(edit kernel, 100 * milliwatt, floor: 6000 * joule))
  for app in apps { kernel.submit(app.task, :send(20_000 * joule)) }
  expect kernel.run_until(3 * day) == [] and kernel.battery() == 0
  for app in apps {
    expect kernel.level(app.reserve) == 17_970 * joule and kernel.givable(app.reserve) == 0
  }
}

test "a reserve that's cut off still passes power on, and fills from empty once it's restored" {
  var kernel = field_kernel()
  (a, b) = (fed_reserve(edit kernel, 110 * milliwatt), kernel.add_reserve())
  tap = kernel.add_tap(:reserve(a), b, 10 * milliwatt)
  kernel.run_until(100 * second)
  kernel.set_floor(a, 40_000 * joule)
  expect kernel.battery() == 35_939 * joule
  expect timeline(edit kernel, 200 * second) == [(100_000, :cut_off(a))]
  expect kernel.level(a) == 0 and kernel.level(b) == 2 * joule
  expect kernel.battery() == 35_938 * joule and kernel.net_rate(a) == 100 * milliwatt
  expect kernel.set_rate(tap, 111 * milliwatt) fails :overdrawn(_)

  kernel.set_floor(a, 0)
  expect kernel.run_until(300 * second) == [] and not kernel.is_cut_off(a)
  expect kernel.level(a) == 10 * joule and kernel.level(b) == 3 * joule

  kernel.set_floor(a, 40_000 * joule)
  expect timeline(edit kernel, day) == [(300_000, :cut_off(a))]
}

test "a reserve that's cut off doesn't pause the taps, and can't even send a free message" {
  var kernel = field_kernel()
  a = add_app(edit kernel, 1000 * watt, floor: 40_000 * joule)
  kernel.submit(a.task, :send(0))
  b = start(edit kernel, 100 * milliwatt, compute(100 * milliwatt, hour))
  expect timeline(edit kernel, day)
    == [(0, :cut_off(a.reserve)), (0, :unaffordable(a.task)), (3_600_001, :finished(b))]
}

test "the power of a reserve that's cut off counts toward the most that the taps may add up to" {
  var kernel = field_kernel()
  _ = add_app(edit kernel, Int.max_value(), floor: 40_000 * joule)
  other = kernel.add_reserve()
  expect kernel.add_tap(:battery, other, 1) fails :too_fast
}

test "an empty reserve with a floor is a low-battery warning, which an upload doesn't set off" {
  var kernel = field_kernel()
  a = add_app(edit kernel, 100 * milliwatt)
  warning = kernel.add_reserve()
  kernel.set_floor(warning, 35_940 * joule)
  upload = kernel.add_emergency_task()
  kernel.submit(upload, :send(45 * joule))
  expect timeline(edit kernel, 10_000) == [(0, :radio_started), (0, :finished(upload))]
  expect not kernel.is_cut_off(warning)

  kernel.submit(a.task, :send(joule))
  expect timeline(edit kernel, day) == [(10_000, :finished(a.task)), (10_000, :cut_off(warning))]
}

test "a cut-off is reported once each time that it begins, even if it's over by then" {
  var kernel = field_kernel()
  a = add_app(edit kernel, watt, floor: 40_000 * joule)
  kernel.set_floor(a.reserve, each(35_940 * joule + 1, Int.max_value()))
  kernel.submit(a.task, compute(watt, 0))
  expect kernel.run_until(0) == [:cut_off(a.reserve), :finished(a.task)]

  for floor in [35_940, 35_941, 35_940] { kernel.set_floor(a.reserve, floor * joule) }
  expect not kernel.is_cut_off(a.reserve) and kernel.run_until(day) == [:cut_off(a.reserve)]
}

test "the radio starts if that leaves just the floor of a reserve that waits" {
  var kernel = field_kernel()
  a = add_app(edit kernel, 100 * milliwatt, floor: 35_929 * joule)
  kernel.submit(a.task, :send(joule))
  b = start(edit kernel, 100 * milliwatt, :send(joule))
  expect timeline(edit kernel, day)
    == [(55_000, :radio_started), (55_000, :finished(a.task)), (55_000, :finished(b))]
}

test "a message is dropped if a start would leave less than its floor, and the others go on saving" {
  var kernel = field_kernel()
  a = add_app(edit kernel, 100 * milliwatt, floor: 35_930 * joule)
  kernel.submit(a.task, :send(joule))
  b = start(edit kernel, 100 * milliwatt, :send(joule))
  expect timeline(edit kernel, day)
    == [(55_000, :unaffordable(a.task)), (100_000, :radio_started), (100_000, :finished(b))]
  expect kernel.spent_by(a.task) == 0 and kernel.spent_by(b) == 10 * joule
  expect not kernel.is_cut_off(a.reserve)
}

// An app for each floor, in joules. Each has saved 10 J, and has just submitted a 1 J message.
fn senders(edit kernel: Kernel, floors: [Int]) -> List<App> {
  apps = floors.map(floor => add_app(edit kernel, 100 * milliwatt, floor * joule))
  kernel.run_until(100_000)
  for app in apps { kernel.submit(app.task, :send(joule)) }
  apps
}

test "the message with the highest floor is dropped first, and then the start is judged again" {
  var kernel = field_kernel()
  [a, b, c] = senders(edit kernel, [35_930, 35_929, 0]) else panic("there are three")
  events = kernel.run_until(100_000)
  expect events[..2] == [:unaffordable(a.task), :radio_started]
  expect [b, c].all(app => events[2..4].has(:finished(app.task)))  // These have no promised order.
  expect events[4..] == [:cut_off(a.reserve)]
  expect [a, b, c].map(app => kernel.spent_by(app.task))
    == [0, 5500 * millijoule, 5500 * millijoule]
}

test "messages with the same floor are dropped together, though one could have stayed" {
  var kernel = field_kernel()
  floor = each(35_929, 35_930)
  [a, b, c] = senders(edit kernel, [floor, floor, 0]) else panic("there are three")
  expect kernel.run_until(100_000)
    == [:unaffordable(a.task), :unaffordable(b.task), :radio_started, :finished(c.task)]
  expect kernel.spent_by(c.task) == 10 * joule
  expect [a, b, c].all(app => not kernel.is_cut_off(app.reserve))
}

test "a start goes by the floors that the waiting reserves have now" {
  var kernel = field_kernel()
  [a, b] = senders(edit kernel, [35_935, 0]) else panic("there are two")
  kernel.set_floor(a.reserve, 0)
  kernel.set_floor(b.reserve, 35_930 * joule)
  expect kernel.run_until(100_000) == [:unaffordable(b.task), :radio_started, :finished(a.task)]
}

test "submitting a dropped message again doesn't hold up the start" {
  var kernel = field_kernel()
  [a, b] = senders(edit kernel, [35_930, 0]) else panic("there are two")
  expect kernel.next_event(day) == :unaffordable(a.task)
  kernel.submit(a.task, :send(joule))
  expect kernel.run_until(100_000) == [:radio_started, :finished(b.task), :unaffordable(a.task)]
}

test "the message behind a dropped one is judged with those that still wait" {
  var kernel = field_kernel()
  [a, b] = senders(edit kernel, [35_930, 0]) else panic("there are two")
  next = kernel.add_task(a.reserve)
  kernel.submit(next, :send(0))
  expect kernel.run_until(100_000)
    == [:unaffordable(a.task), :radio_started, :finished(b.task), :finished(next)]
}

test "an upload pays the whole startup, or is dropped, if its helper has to leave a floor" {
  var kernel = field_kernel()
  [a] = senders(edit kernel, [35_935]) else panic("there's one")
  upload = kernel.add_emergency_task()
  if each(true, false) {
    kernel.submit(upload, :send(51 * joule))
    expect kernel.run_until(100_000) == [:unaffordable(a.task), :radio_started, :finished(upload)]
    expect kernel.emergency() == 0
  } else {
    kernel.submit(upload, :send(52 * joule))
    expect kernel.run_until(100_000) == [:unaffordable(a.task), :unaffordable(upload)]
  }

  expect kernel.ordinary_energy() == 35_940 * joule
}

test "what the emergency reserve pays toward a start doesn't count against a floor" {
  var kernel = field_kernel()
  a = add_app(edit kernel, 100 * milliwatt, floor: 35_937 * joule)
  kernel.submit(a.task, :send(joule))
  kernel.run_until(30 * second)
  upload = kernel.add_emergency_task()
  kernel.submit(upload, :send(45 * joule))
  expect kernel.run_until(30 * second) == [:radio_started, :finished(a.task), :finished(upload)]
  expect kernel.ordinary_energy() == 35_937 * joule
}
