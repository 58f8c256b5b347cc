// When an ordinary job is dropped, on a handheld of a realistic size.
import reserves { Event, Kernel, hour, joule, milliwatt, second }
import ./helpers { compute, fed_reserve, field_kernel, start }

const day = 24 * hour

// The events up to the deadline, each with its time.
fn timeline(edit kernel: Kernel, deadline: Int) -> List<(Int, Event)> {
  var events = List<(Int, Event)>()
  while kernel.next_event(deadline) is some(event) { events.push((kernel.now(), event)) }
  events
}

test "a message that can never be paid for is dropped at once, and doesn't empty the battery" {
  var kernel = field_kernel()
  a = start(edit kernel, 110 * milliwatt, :send(40_000 * joule))
  b = kernel.add_task(fed_reserve(edit kernel, 20 * milliwatt))
  expect timeline(edit kernel, 4 * day) == [(0, :unaffordable(a))] and kernel.spent_by(a) == 0

  kernel.submit(b, compute(400 * milliwatt, 3 * second))
  expect timeline(edit kernel, 5 * day) == [(345_603_000, :finished(b))]
}
