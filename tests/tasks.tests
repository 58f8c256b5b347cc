// Giving a task a job, and canceling it.
import reserves { Busy }
import ./helpers { compute, fed_reserve, small_kernel, start }

test "a task has one job at a time" {
  var kernel = small_kernel()
  task = start(edit kernel, 1, compute(1, 5))
  expect kernel.submit(task, compute(2, 2)) fails Busy { .. }
  expect kernel.job(task) == compute(1, 5)
}

test "a job that takes no time is finished at once, for nothing" {
  var kernel = small_kernel()
  task = start(edit kernel, 0, compute(9, 0))
  expect kernel.run_until(0) == [:finished(task)] and kernel.spent() == 0
}

test "canceling a job lets the next one run" {
  var kernel = small_kernel()
  id = fed_reserve(edit kernel, 1)
  (costly, cheap) = (kernel.add_task(id), kernel.add_task(id))
  kernel.submit(costly, compute(9999, 1))
  kernel.submit(cheap, compute(1, 1))
  expect kernel.next_event(100) is none
  expect kernel.cancel(costly) and not kernel.cancel(costly)
  expect kernel.run_until(101) == [:finished(cheap)]
}
