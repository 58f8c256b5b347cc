// What the emergency reserve pays for.
import reserves { hour, joule, milliwatt, second }
import ./helpers { add_app, compute, field_kernel, microjoule, small_kernel, start, timeline, watt }

test "a greedy task can empty the battery, but not the emergency reserve" {
  var kernel = small_kernel()
  greedy = start(edit kernel, 100, compute(100, 1_000_000))
  kernel.run_until(10_000)
  expect kernel.spent_by(greedy) == 10_000 and kernel.battery() == 0 and kernel.emergency() == 500

  urgent = kernel.add_emergency_task()
  kernel.submit(urgent, compute(7, 100))
  expect kernel.run_until(10_000) == [:unaffordable(urgent)] and kernel.emergency() == 500
  kernel.submit(urgent, compute(7, 71))
  expect kernel.run_until(20_000) == [:finished(urgent)]
  expect kernel.spent_by(urgent) == 7 * 71 and kernel.emergency() == 3
}

test "an emergency job that's too big is dropped at once, so the final upload still goes" {
  var kernel = field_kernel()
  (pack, upload) = (kernel.add_emergency_task(), kernel.add_emergency_task())
  kernel.submit(pack, compute(400 * milliwatt, 200 * second))
  expect kernel.next_event(hour) == :unaffordable(pack) and kernel.now() == 0
  expect kernel.spent_by(pack) == 0 and kernel.emergency() == 60 * joule

  kernel.submit(upload, :send(45 * joule))
  expect kernel.run_until(0) == [:radio_started, :finished(upload)]
  expect kernel.emergency() == 6 * joule
}

test "exactly enough will do for an emergency job" {
  var kernel = field_kernel()
  task = kernel.add_emergency_task()
  kernel.submit(task, compute(400 * milliwatt, 150_000))
  expect kernel.next_event(hour) == :finished(task) and kernel.now() == 150_000
  expect kernel.emergency() == 0
}

test "an emergency job is dropped if it's a millisecond too long, or its cost is too large to count" {
  var kernel = field_kernel()
  task = kernel.add_emergency_task()
  kernel.submit(task, each(compute(400 * milliwatt, 150_001), compute(2, Int.max_value())))
  expect kernel.run_until(0) == [:unaffordable(task)] and kernel.emergency() == 60 * joule
}

test "of two emergency jobs that can't both be paid for, one is finished" {
  var kernel = field_kernel()
  (first, other) = (kernel.add_emergency_task(), kernel.add_emergency_task())
  for task in [first, other] { kernel.submit(task, compute(400 * milliwatt, 100 * second)) }
  expect kernel.next_event(hour) == :unaffordable(other) and kernel.now() == 100_001
  expect kernel.next_event(hour) == :finished(first) and kernel.now() == 150_000
  expect kernel.spent_by(first) == 40 * joule and kernel.spent_by(other) == 20 * joule
}

test "an emergency message goes even if a job that has begun then has to be dropped" {
  var kernel = field_kernel()
  (pack, upload) = (kernel.add_emergency_task(), kernel.add_emergency_task())
  kernel.submit(pack, compute(400 * milliwatt, 50 * second))
  expect kernel.run_until(5000) == []
  kernel.submit(upload, :send(45 * joule))
  expect kernel.next_event(hour) == :radio_started and kernel.now() == 5001
  expect kernel.run_until(5001) == [:finished(upload), :unaffordable(pack)]
  expect kernel.spent_by(pack) == 2_000_400 * microjoule and kernel.spent_by(upload) == 54 * joule
  expect kernel.emergency() == 3_999_600 * microjoule
}

test "an emergency job that draws no power needs nothing set aside" {
  var kernel = field_kernel(emergency: 0)
  task = kernel.add_emergency_task()
  kernel.submit(task, compute(0, 1000))
  expect kernel.next_event(hour) == :finished(task) and kernel.now() == 1000
}

test "an emergency task gets no priority for the processor" {
  var kernel = field_kernel()
  a = add_app(edit kernel, 100 * milliwatt)
  urgent = kernel.add_emergency_task()
  kernel.run_until(100_000)
  for task in [a.task, urgent] { kernel.submit(task, compute(watt, second)) }
  expect timeline(edit kernel, hour) == [(101_999, :finished(a.task)), (102_000, :finished(urgent))]
  expect kernel.emergency() == 59 * joule
}

test "an ordinary job that can never be finished still runs as far as its reserve can pay" {
  var kernel = field_kernel()
  task = start(edit kernel, 20 * milliwatt, compute(400 * milliwatt, 100 * hour))
  expect kernel.run_until(60_000) == [] and kernel.job(task) is not none
  expect kernel.spent_by(task) == 1_199_600 * microjoule
}
