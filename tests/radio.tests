// When messages go, and who pays for the radio. A small kernel's radio costs 300 to start, and
// stays awake for 20 ms.
import reserves { Event, hour, joule, milliwatt }
import ./helpers { add_app, compute, fed_reserve, field_kernel, small_kernel, start, timeline }

test "tasks that pool their savings start the radio sooner than either would alone" {
  var alone = small_kernel()
  _ = start(edit alone, 2, :send(10))
  expect alone.next_event(1000) == :radio_started and alone.now() == 155

  var kernel = small_kernel()
  mail = start(edit kernel, 2, :send(10))
  tiles = start(edit kernel, 2, :send(10))
  expect kernel.next_event(79) is none and kernel.pooled() == 296 and not kernel.is_radio_awake()
  expect kernel.run_until(80) == [:radio_started, :finished(mail), :finished(tiles)]
  expect kernel.spent_by(mail) == 160 and kernel.spent_by(tiles) == 160
}

test "while the radio is awake, a task only pays for its message" {
  (time, cost) = each((119, 7), (120, 307))
  var kernel = small_kernel()
  _ = start(edit kernel, 3, :send(0))
  late = start(edit kernel, 10, compute(0, 1))
  kernel.run_until(time)
  kernel.submit(late, :send(7))
  expect kernel.run_until(time).has(:finished(late)) and kernel.spent_by(late) == cost
}

test "sending doesn't keep the radio awake" {
  var kernel = field_kernel()
  a = start(edit kernel, 100 * milliwatt, :send(joule))
  expect timeline(edit kernel, 119_999) == [(100_000, :radio_started), (100_000, :finished(a))]
  kernel.submit(a, :send(joule))
  expect timeline(edit kernel, 120_000) == [(119_999, :finished(a))]
  kernel.submit(a, :send(joule))
  expect timeline(edit kernel, hour) == [(210_000, :radio_started), (210_000, :finished(a))]
  expect kernel.spent_by(a) == 21 * joule
}

test "a radio that doesn't stay awake starts again for each message from one reserve" {
  var kernel = field_kernel(awake_for: 0)
  a = add_app(edit kernel, 100 * milliwatt)
  behind = kernel.add_task(a.reserve)
  kernel.run_until(300_000)
  for task in [a.task, behind] { kernel.submit(task, :send(joule)) }
  expect kernel.run_until(300_000)
    == [:radio_started, :finished(a.task), :radio_started, :finished(behind)]
  expect kernel.spent_by(a.task) == 10 * joule and kernel.spent_by(behind) == 10 * joule
  expect kernel.level(a.reserve) == 10 * joule
}

test "a task that can't pay for its own message neither helps nor holds up the others" {
  var kernel = small_kernel()
  video = start(edit kernel, 10, :send(9000))
  note = start(edit kernel, 1, :send(0))
  expect kernel.run_until(299) == []
  expect kernel.run_until(300) == [:radio_started, :finished(note)] and kernel.spent_by(video) == 0
}

test "a canceled task's savings no longer count" {
  var kernel = small_kernel()
  quitter = start(edit kernel, 2, :send(0))
  _ = start(edit kernel, 1, :send(0))
  kernel.run_until(99)
  kernel.cancel(quitter)
  expect kernel.next_event(1000) == :radio_started and kernel.now() == 300
  expect kernel.spent_by(quitter) == 0
}

test "a slow tap starts the radio in the end, despite the drain" {
  var kernel = small_kernel(drain_period: 5)
  _ = start(edit kernel, 1, :send(0))
  expect kernel.next_event(1000) == :radio_started and kernel.now() == 300
}

test "the emergency reserve pays toward a start for an emergency message, but not an ordinary one" {
  var kernel = small_kernel(100)
  ordinary = start(edit kernel, 1, :send(20))
  urgent = kernel.add_emergency_task()
  expect kernel.run_until(100_000) == [] and kernel.emergency() == 500
  kernel.submit(urgent, :send(50))
  expect kernel.run_until(100_000) == [:radio_started, :finished(ordinary), :finished(urgent)]
  expect kernel.spent_by(ordinary) == 100 and kernel.emergency() == 500 - 50 - 220
}

test "an emergency message that can't be paid for wastes nothing, and doesn't block a smaller one" {
  var kernel = small_kernel()
  (photos, summary) = (kernel.add_emergency_task(), kernel.add_emergency_task())
  kernel.submit(photos, :send(each(201, 500, 501)))
  kernel.submit(summary, :send(200))
  expect kernel.next_event(0) == :unaffordable(photos) and kernel.emergency() == 500
  expect kernel.run_until(0) == [:radio_started, :finished(summary)] and kernel.emergency() == 0
}

test "an emergency message doesn't wait for ordinary tasks to save the rest of a startup" {
  (time, is_sent) = each((99, false), (100, true))
  var kernel = small_kernel()
  _ = start(edit kernel, 1, :send(0))
  urgent = kernel.add_emergency_task()
  kernel.run_until(time)
  kernel.submit(urgent, :send(300))
  outcome: Event = if is_sent { :finished(urgent) } else { :unaffordable(urgent) }
  expect kernel.run_until(1000).has(outcome)
}

test "a run between two submits keeps them from sharing a startup, even if no time passes" {
  is_apart = each(false, true)
  var kernel = small_kernel()
  (urgent, note) = (kernel.add_emergency_task(), kernel.add_task(fed_reserve(edit kernel, 1)))
  kernel.run_until(100)
  kernel.submit(urgent, :send(300))
  if is_apart { expect kernel.run_until(100) == [:unaffordable(urgent)] }
  kernel.submit(note, :send(0))
  expect kernel.run_until(100).has(:finished(urgent)) == not is_apart
}

test "messages that are queued in one slow reserve each pay for a start, unless they're combined" {
  (count, cost, billed, last_at) = each((10, 1, 10, 12_500_000), (1, 10, 19, 2_375_000))
  var kernel = field_kernel()
  reserve = fed_reserve(edit kernel, 8 * milliwatt)
  tasks = List.filled_by(count, _ => kernel.add_task(reserve))
  for task in tasks { kernel.submit(task, :send(cost * joule)) }
  events = timeline(edit kernel, 24 * hour)
  expect events.count(((_, event)) => event is :radio_started) == count
  expect events.last() == (last_at, :finished(tasks[count - 1]))
  for task in tasks { expect kernel.spent_by(task) == billed * joule }
}

test "a message that fits, but not with a startup, may hold the whole battery until it's canceled" {
  var kernel = small_kernel(drain_period: 10)
  hoarder = start(edit kernel, 1, :send(10_000))
  kernel.run_until(10_000)
  starved = start(edit kernel, 1, compute(1, 1))
  expect kernel.run_until(100_000) == [] and kernel.battery() == 0 and kernel.spent() == 0
  kernel.cancel(hoarder)
  expect kernel.battery() == 10_000 and kernel.run_until(100_002) == [:finished(starved)]
}
