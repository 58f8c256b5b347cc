// What a job may save past the drain, and what goes back to the battery for others.
import ./helpers { compute, fed_reserve, small_kernel, start }

test "a task can save up for longer than the drain allows an idle reserve" {
  var kernel = small_kernel(drain_period: 10)
  task = start(edit kernel, 1, compute(500, 1))
  expect kernel.next_event(1000) == :finished(task) and kernel.now() == 501
}

test "what drains from an idle reserve reaches a busy one after the battery has run dry" {
  var kernel = small_kernel(1000, 100)
  _ = fed_reserve(edit kernel, 9)
  task = start(edit kernel, 1, compute(1, 900))
  expect kernel.next_event(100_000) == :finished(task)
}

test "a job that's never served is no way to hoard for another" {
  var kernel = small_kernel(drain_period: 10)
  id = fed_reserve(edit kernel, 1)
  (decoy, hoarder) = (kernel.add_task(id), kernel.add_task(id))
  kernel.submit(decoy, compute(9999, 1))
  kernel.submit(hoarder, compute(500, 1))
  kernel.run_until(1000)
  expect kernel.level(id) == 1000
  kernel.cancel(decoy)
  expect kernel.level(id) == 10 and kernel.battery() == 9990
}
