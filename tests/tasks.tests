import reserves { Busy, hour, joule, milliwatt }
import ./helpers {
  add_app, compute, fed_reserve, field_kernel, microjoule, small_kernel, start, timeline,
}

test "a task runs no faster than its tap pays for" {
  var kernel = small_kernel()
  task = start(edit kernel, 2, compute(20, 5))
  expect kernel.next_event(30) is none and kernel.job(task) == compute(20, 3)
  expect kernel.next_event(1000) == :finished(task) and kernel.now() == 51
  expect kernel.spent_by(task) == 100 and kernel.job(task) is none
}

test "reserves that can pay take turns, however many tasks they have" {
  var kernel = small_kernel()
  shared = fed_reserve(edit kernel, 5)
  tasks = [
    kernel.add_task(shared),
    kernel.add_task(shared),
    kernel.add_task(fed_reserve(edit kernel, 5)),
  ]
  kernel.run_until(10)
  for task in tasks { kernel.submit(task, compute(1, 100)) }
  kernel.run_until(50)
  expect tasks.map(task => kernel.spent_by(task)) == [10, 10, 20]
}

test "a message holds up a compute job in its reserve" {
  var kernel = field_kernel()
  a = add_app(edit kernel, 100 * milliwatt)
  sender = kernel.add_task(a.reserve)
  kernel.submit(a.task, compute(milliwatt, 2))
  kernel.submit(sender, :send(joule))
  expect timeline(edit kernel, hour)
    == [(100_001, :radio_started), (100_001, :finished(sender)), (100_002, :finished(a.task))]
  expect kernel.spent_by(sender) == 10 * joule and kernel.spent_by(a.task) == 2 * microjoule
}

test "opening a tap wakes a task that was starved" {
  var kernel = small_kernel()
  id = kernel.add_reserve()
  task = kernel.add_task(id)
  kernel.submit(task, compute(10, 1))
  expect kernel.next_event(100) is none
  _ = kernel.add_tap(:battery, id, 1)
  expect kernel.next_event(1000) == :finished(task) and kernel.now() == 111
}

test "a task can save up for longer than the drain allows an idle reserve" {
  var kernel = small_kernel(drain_period: 10)
  task = start(edit kernel, 1, compute(500, 1))
  expect kernel.next_event(1000) == :finished(task) and kernel.now() == 501
}

test "a greedy task can empty the battery, but not the emergency reserve" {
  var kernel = small_kernel()
  greedy = start(edit kernel, 100, compute(100, 1_000_000))
  kernel.run_until(10_000)
  expect kernel.spent_by(greedy) == 10_000 and kernel.battery() == 0 and kernel.emergency() == 500

  urgent = kernel.add_emergency_task()
  kernel.submit(urgent, compute(7, 100))
  expect kernel.run_until(10_000) == [:unaffordable(urgent)] and kernel.emergency() == 500
  kernel.submit(urgent, compute(7, 71))
  expect kernel.run_until(20_000) == [:finished(urgent)]
  expect kernel.spent_by(urgent) == 7 * 71 and kernel.emergency() == 3
}

test "what drains from an idle reserve reaches a busy one after the battery has run dry" {
  var kernel = small_kernel(1000, 100)
  _ = fed_reserve(edit kernel, 9)
  task = start(edit kernel, 1, compute(1, 900))
  expect kernel.next_event(100_000) == :finished(task)
}

test "a task has one job at a time" {
  var kernel = small_kernel()
  task = start(edit kernel, 1, compute(1, 5))
  expect kernel.submit(task, compute(2, 2)) fails Busy { .. }
  expect kernel.job(task) == compute(1, 5)
}

test "a job that takes no time is finished at once, for nothing" {
  var kernel = small_kernel()
  task = start(edit kernel, 0, compute(9, 0))
  expect kernel.run_until(0) == [:finished(task)] and kernel.spent() == 0
}

test "canceling a job lets the next one run" {
  var kernel = small_kernel()
  id = fed_reserve(edit kernel, 1)
  (costly, cheap) = (kernel.add_task(id), kernel.add_task(id))
  kernel.submit(costly, compute(9999, 1))
  kernel.submit(cheap, compute(1, 1))
  expect kernel.next_event(100) is none
  expect kernel.cancel(costly) and not kernel.cancel(costly)
  expect kernel.run_until(101) == [:finished(cheap)]
}

test "a job that's never served is no way to hoard for another" {
  var kernel = small_kernel(drain_period: 10)
  id = fed_reserve(edit kernel, 1)
  (decoy, hoarder) = (kernel.add_task(id), kernel.add_task(id))
  kernel.submit(decoy, compute(9999, 1))
  kernel.submit(hoarder, compute(500, 1))
  kernel.run_until(1000)
  expect kernel.level(id) == 1000
  kernel.cancel(decoy)
  expect kernel.level(id) == 10 and kernel.battery() == 9990
}

test "a deadline in the past lets no time pass" {
  var kernel = small_kernel()
  kernel.run_until(5)
  expect kernel.next_event(each(-1, 0, 4)) is none and kernel.now() == 5
}

test "a task that has the processor to itself doesn't take a step for each millisecond" {
  time = 10_000_000_000
  var kernel = small_kernel(5 * time, time / 10)
  task = start(edit kernel, 5, compute(5, time))
  expect kernel.next_event(2 * time) == :finished(task) and kernel.now() == time + 1
  expect kernel.spent() == 5 * time
}

test "waiting until the end of time takes only a few steps" {
  var kernel = small_kernel(each(0, 15, 10_000), each(1, 7, Int.max_value()))
  _ = fed_reserve(edit kernel, 3)
  task = start(edit kernel, each(0, 2), each(compute(Int.max_value(), 1), :send(Int.max_value())))
  expect kernel.next_event(Int.max_value()) == :unaffordable(task) and kernel.now() == 0
  expect kernel.next_event(Int.max_value()) is none and kernel.now() == Int.max_value()
}

test "so it does beside a job that saves for all of that time" {
  // The taps pause with a little left in the battery, so the job never has quite enough.
  battery = each(1, 15, 10_000)
  var kernel = small_kernel(battery, each(1, 7, Int.max_value()))
  _ = fed_reserve(edit kernel, 3)
  task = start(edit kernel, each(0, 2), each(compute(battery, 1), :send(battery)))
  expect kernel.next_event(Int.max_value()) is none and kernel.now() == Int.max_value()
  expect kernel.job(task) is not none
}

test "nor does a lone task that has to pause between its turns" {
  time = 10_000_000_000
  var kernel = small_kernel(8 * time, time / 10)
  task = start(edit kernel, 2, compute(7, time))
  expect kernel.next_event(4 * time) == :finished(task) and kernel.now() == 7 * time / 2 + 1
}

test "a lone task ends up the same in one long run as in runs of a millisecond" {
  var at_once = small_kernel(each(45, 1000), 25)
  id = fed_reserve(edit at_once, each(1..4))
  task = at_once.add_task(id)
  at_once.run_until(each(0, 7, 20))
  at_once.submit(task, compute(each(0..6), each(2, 9, 14, 30)))

  var stepped = copy at_once
  event = at_once.next_event(150)
  while stepped.now() < 150 and stepped.next_event(stepped.now() + 1) is none {}
  expect at_once.now() == stepped.now() and (event is none) == (stepped.job(task) is not none)
  expect at_once.level(id) == stepped.level(id) and at_once.battery() == stepped.battery()
}

test "a message that fits, but not with a startup, may hold the whole battery until it's canceled" {
  var kernel = small_kernel(drain_period: 10)
  hoarder = start(edit kernel, 1, :send(10_000))
  kernel.run_until(10_000)
  starved = start(edit kernel, 1, compute(1, 1))
  expect kernel.run_until(100_000) == [] and kernel.battery() == 0 and kernel.spent() == 0
  kernel.cancel(hoarder)
  expect kernel.battery() == 10_000 and kernel.run_until(100_002) == [:finished(starved)]
}
