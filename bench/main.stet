// Times the kernel over three simulated days, under loads that each stress one part of it.
import reserves { Compute, Handheld, Kernel, Millis, Power, Radio, TaskId }
import reserves { hour, joule, millijoule, milliwatt, second }

const three_days = 72 * hour
const processor = 137 * milliwatt

fn new_kernel() -> Kernel {
  radio = Radio { startup_cost: 9500 * millijoule, awake_for: 20 * second }
  Kernel.new(Handheld { charge: 60_000 * joule, emergency: 100 * joule, radio })
}

fn add_fed_task(edit kernel: Kernel, rate: Power) -> TaskId {
  reserve = kernel.add_reserve()
  _ = kernel.add_tap(:battery, reserve, rate)
  kernel.add_task(reserve)
}

fn idle(count: Size) -> Kernel {
  var kernel = new_kernel()
  for _ in 0..count { _ = add_fed_task(edit kernel, 1) }
  kernel
}

// Its tasks always have work. Their rates differ a little, so that they don't wake in step.
fn busy(count: Size, lowest_rate: Power) -> Kernel {
  var kernel = new_kernel()
  for i in 0..count {
    task = add_fed_task(edit kernel, lowest_rate + i % 7)
    kernel.submit(task, :compute(Compute { power: processor, time: three_days }))
  }

  kernel
}

fn senders(count: Size) -> Kernel {
  var kernel = new_kernel()
  for _ in 0..count { kernel.submit(add_fed_task(edit kernel, 1), :send(100_000)) }
  kernel
}

// A task that finishes is given another message to send.
fn measure(name: Str, take kernel: Kernel, deadline: Millis = three_days) {
  start = Clock.monotonic()
  var events = 0
  while kernel.next_event(deadline) is some(event) {
    if event is :finished(task) { kernel.submit(task, :send(100_000)) }
    events += 1
  }

  took = Clock.monotonic() - start
  Console.print("{name}: {took}, for {kernel.spent() / joule} J and {events} events")
}

fn main() {
  measure("1,000,000 idle reserves", idle(1_000_000))
  measure("1 task that never stops", busy(1, processor))
  measure("1 starved task", busy(1, 10 * milliwatt))
  measure("2 tasks that share the processor", busy(2, processor * 3 / 4))
  measure("10 starved tasks", busy(10, milliwatt))
  measure("1,000 starved tasks", busy(1000, 10))
  measure("100,000 tasks that share the radio", senders(100_000))
}
