// When an ordinary job is dropped, on a handheld of a realistic size.
import reserves { hour, joule, milliwatt, second }
import ./helpers { compute, day, fed_reserve, field_kernel, start, timeline }

test "a message that can never be paid for is dropped at once, and doesn't empty the battery" {
  var kernel = field_kernel()
  a = start(edit kernel, 110 * milliwatt, :send(40_000 * joule))
  b = kernel.add_task(fed_reserve(edit kernel, 20 * milliwatt))
  expect timeline(edit kernel, 4 * day) == [(0, :unaffordable(a))] and kernel.spent_by(a) == 0

  kernel.submit(b, compute(400 * milliwatt, 3 * second))
  expect timeline(edit kernel, 5 * day) == [(345_603_000, :finished(b))]
}

test "a message may cost exactly the ordinary energy, and is dropped if it's a nanojoule more" {
  var kernel = field_kernel()
  a = start(edit kernel, 100 * milliwatt, :send(35_940 * joule))
  b = start(edit kernel, 0, :send(35_940 * joule + 1))
  expect timeline(edit kernel, 1000) == [(0, :unaffordable(b))]
  expect kernel.job(a) == :send(35_940 * joule)
}

test "a message is dropped at the end of the millisecond that leaves too little for it" {
  var kernel = field_kernel()
  savings = fed_reserve(edit kernel, 110 * milliwatt)
  a = kernel.add_task(savings)
  kernel.submit(a, :send(30_000 * joule))
  b = start(edit kernel, 100 * milliwatt, compute(100 * milliwatt, 3 * day))
  expect kernel.next_event(4 * day) == :unaffordable(a) and kernel.now() == 59_400_002
  expect kernel.spent_by(b) == 5_940_000_100_000 and kernel.spent_by(a) == 0
  expect kernel.level(savings) == 66_000_220_000
  expect timeline(edit kernel, 4 * day) == [(259_200_001, :finished(b))]
}

test "a job that waits behind another is judged when it comes first, and the next goes on" {
  var kernel = field_kernel()
  a = fed_reserve(edit kernel, 20 * milliwatt)
  (first, middle, last) = (kernel.add_task(a), kernel.add_task(a), kernel.add_task(a))
  kernel.submit(first, compute(10 * milliwatt, 1))
  kernel.submit(middle, :send(40_000 * joule))
  kernel.submit(last, compute(400 * milliwatt, 3 * second))
  expect timeline(edit kernel, day)
    == [(2, :finished(first)), (2, :unaffordable(middle)), (60_002, :finished(last))]
}

test "a compute job that outlasts the battery gets what can be paid for" {
  var kernel = field_kernel()
  a = start(edit kernel, 1000 * milliwatt, compute(1000 * milliwatt, day))
  expect timeline(edit kernel, 2 * day) == [(35_940_001, :unaffordable(a))]
  expect kernel.spent_by(a) == 35_940 * joule and kernel.emergency() == 60 * joule
}

test "an emergency message doesn't leave less for an ordinary job, but an ordinary one does" {
  var kernel = field_kernel()
  a = start(edit kernel, 100 * milliwatt, :send(35_935 * joule))
  b = kernel.add_task(fed_reserve(edit kernel, 100 * milliwatt))
  upload = kernel.add_emergency_task()
  kernel.submit(upload, :send(45 * joule))
  expect timeline(edit kernel, 30 * second) == [(0, :radio_started), (0, :finished(upload))]
  expect kernel.job(a) == :send(35_935 * joule)

  kernel.submit(b, :send(1 * joule))
  expect timeline(edit kernel, day)
    == [(100_000, :radio_started), (100_000, :finished(b)), (100_000, :unaffordable(a))]
}

test "jobs that each fit alone can still tie up the battery between them" {
  var kernel = field_kernel()
  ids = [fed_reserve(edit kernel, 100 * milliwatt), fed_reserve(edit kernel, 100 * milliwatt)]
  tasks = ids.map(id => kernel.add_task(id))
  for task in tasks { kernel.submit(task, :send(20_000 * joule)) }
  expect kernel.run_until(3 * day) == []
  expect tasks.all(task => kernel.job(task) == :send(20_000 * joule))
  expect ids.all(id => kernel.level(id) == 17_970 * joule)
}

test "a message that goes as it's submitted drops a job at once, whose task can have another" {
  var kernel = field_kernel()
  a = start(edit kernel, 0, :send(35_931 * joule))
  b = start(edit kernel, 1000 * milliwatt, :send(0))
  expect kernel.run_until(10 * second) == [:radio_started, :finished(b)]

  kernel.submit(b, :send(1))
  expect kernel.job(a) is none
  kernel.submit(a, :send(0))
  expect kernel.run_until(10 * second) == [:finished(b), :unaffordable(a), :finished(a)]
}

test "the task behind a dropped job gets none of its expired savings" {
  var kernel = field_kernel()
  a = fed_reserve(edit kernel, 110 * milliwatt)
  (decoy, hoarder) = (kernel.add_task(a), kernel.add_task(a))
  kernel.submit(decoy, :send(35_940 * joule))
  kernel.submit(hoarder, :send(1000 * joule))
  b = kernel.add_task(fed_reserve(edit kernel, 1 * milliwatt))
  expect kernel.run_until(day) == [] and kernel.level(a) == 9504 * joule

  kernel.submit(b, compute(1, 1))
  expect kernel.run_until(day + 1) == [:finished(b), :unaffordable(decoy)]
  expect kernel.level(a) == 66_000_110_000 and kernel.job(hoarder) is not none
}

test "a task whose own turn leaves too little for its next is dropped when it's first again" {
  var kernel = field_kernel()
  a = fed_reserve(edit kernel, 20_000 * joule)
  (greedy, modest) = (kernel.add_task(a), kernel.add_task(a))
  kernel.submit(greedy, compute(20_000 * joule, 2))
  kernel.submit(modest, compute(0, 1))
  expect timeline(edit kernel, day) == [(3, :finished(modest)), (3, :unaffordable(greedy))]
}
