// Who gets the processor, and when.
import reserves { hour, joule, milliwatt }
import ./helpers {
  add_app, compute, fed_reserve, field_kernel, microjoule, small_kernel, start, timeline,
}

test "a task runs no faster than its tap pays for" {
  var kernel = small_kernel()
  task = start(edit kernel, 2, compute(20, 5))
  expect kernel.next_event(30) is none and kernel.job(task) == compute(20, 3)
  expect kernel.next_event(1000) == :finished(task) and kernel.now() == 51
  expect kernel.spent_by(task) == 100 and kernel.job(task) is none
}

test "reserves that can pay take turns, however many tasks they have" {
  var kernel = small_kernel()
  shared = fed_reserve(edit kernel, 5)
  tasks = [
    kernel.add_task(shared),
    kernel.add_task(shared),
    kernel.add_task(fed_reserve(edit kernel, 5)),
  ]
  kernel.run_until(10)
  for task in tasks { kernel.submit(task, compute(1, 100)) }
  kernel.run_until(50)
  expect tasks.map(task => kernel.spent_by(task)) == [10, 10, 20]
}

test "a message holds up a compute job in its reserve" {
  var kernel = field_kernel()
  a = add_app(edit kernel, 100 * milliwatt)
  sender = kernel.add_task(a.reserve)
  kernel.submit(a.task, compute(milliwatt, 2))
  kernel.submit(sender, :send(joule))
  expect timeline(edit kernel, hour)
    == [(100_001, :radio_started), (100_001, :finished(sender)), (100_002, :finished(a.task))]
  expect kernel.spent_by(sender) == 10 * joule and kernel.spent_by(a.task) == 2 * microjoule
}

test "opening a tap wakes a task that was starved" {
  var kernel = small_kernel()
  id = kernel.add_reserve()
  task = kernel.add_task(id)
  kernel.submit(task, compute(10, 1))
  expect kernel.next_event(100) is none
  _ = kernel.add_tap(:battery, id, 1)
  expect kernel.next_event(1000) == :finished(task) and kernel.now() == 111
}
