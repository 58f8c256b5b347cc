// How time passes. The long waits here would run out of time if the kernel took a step for each
// millisecond or drain period.
import ./helpers { compute, fed_reserve, small_kernel, start }

test "a deadline in the past lets no time pass" {
  var kernel = small_kernel()
  kernel.run_until(5)
  expect kernel.next_event(each(-1, 0, 4)) is none and kernel.now() == 5
}

test "waiting until the end of time takes only a few steps" {
  var kernel = small_kernel(each(0, 15, 10_000), each(1, 7, Int.max_value()))
  _ = fed_reserve(edit kernel, 3)
  task = start(edit kernel, each(0, 2), each(compute(Int.max_value(), 1), :send(Int.max_value())))
  expect kernel.next_event(Int.max_value()) == :unaffordable(task) and kernel.now() == 0
  expect kernel.next_event(Int.max_value()) is none and kernel.now() == Int.max_value()
}

test "waiting until the end of time takes only a few steps beside a job that saves throughout" {
  // The taps pause with a little left in the battery, so the job never has quite enough.
  battery = each(1, 15, 10_000)
  var kernel = small_kernel(battery, each(1, 7, Int.max_value()))
  _ = fed_reserve(edit kernel, 3)
  task = start(edit kernel, each(0, 2), each(compute(battery, 1), :send(battery)))
  expect kernel.next_event(Int.max_value()) is none and kernel.now() == Int.max_value()
  expect kernel.job(task) is not none
}

test "a task that has the processor to itself doesn't take a step for each millisecond" {
  time = 10_000_000_000
  var kernel = small_kernel(5 * time, time / 10)
  task = start(edit kernel, 5, compute(5, time))
  expect kernel.next_event(2 * time) == :finished(task) and kernel.now() == time + 1
  expect kernel.spent() == 5 * time
}

test "a lone task that has to pause between its turns doesn't take a step for each of them" {
  time = 10_000_000_000
  var kernel = small_kernel(8 * time, time / 10)
  task = start(edit kernel, 2, compute(7, time))
  expect kernel.next_event(4 * time) == :finished(task) and kernel.now() == 7 * time / 2 + 1
}

test "a lone task ends up the same in one long run as in runs of a millisecond" {
  var at_once = small_kernel(each(45, 1000), 25)
  id = fed_reserve(edit at_once, each(1..4))
  task = at_once.add_task(id)
  at_once.run_until(each(0, 7, 20))
  at_once.submit(task, compute(each(0..6), each(2, 9, 14, 30)))

  var stepped = copy at_once
  event = at_once.next_event(150)
  while stepped.now() < 150 and stepped.next_event(stepped.now() + 1) is none {}
  expect at_once.now() == stepped.now() and (event is none) == (stepped.job(task) is not none)
  expect at_once.level(id) == stepped.level(id) and at_once.battery() == stepped.battery()
}
