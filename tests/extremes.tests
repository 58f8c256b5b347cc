// The plain model is only given amounts that suit each other. Here each one may be as large as its
// type allows.
import reserves { Energy, Handheld, Job, Kernel, Period, Power, Radio }
import ./helpers { compute }

type Pick = Int where 0 <= it < 3

type Step =
  | set_rate(Pick, Power)
  | give(Pick, Pick, Energy)
  | submit(Pick, Job)
  | submit_urgent(Job)
  | cancel(Pick)
  | wait(u8)

test "no amount overflows, loses energy or lets an ordinary task into the emergency reserve" (
  charge: Energy,
  emergency: Energy,
  radio: Radio,
  drain_period: Period,
  steps: List<Step>,
) {
  set_aside = min(emergency, charge)
  var kernel = Kernel.new(Handheld { charge, emergency: set_aside, radio, drain_period })
  ids = [kernel.add_reserve(), kernel.add_reserve(), kernel.add_reserve()]
  taps = [
    kernel.add_tap(:battery, ids[0], 0),
    kernel.add_tap(:battery, ids[1], 0),
    kernel.add_tap(:reserve(ids[1]), ids[2], 0),
  ]

  tasks = ids.map(id => kernel.add_task(id))
  urgent = kernel.add_emergency_task()
  for step in steps {
    // A call that's refused is part of the test too.
    match step {
      :set_rate(pick, rate) => kernel.set_rate(taps[pick], rate) catch _ {}
      :give(from, to, amount) => kernel.give(ids[from], ids[to], amount) catch _ {}
      :submit(pick, job) => kernel.submit(tasks[pick], job) catch _ {}
      :submit_urgent(job) => kernel.submit(urgent, job) catch _ {}
      :cancel(pick) => _ = kernel.cancel(tasks[pick])
      :wait(time) => _ = kernel.run_until(kernel.now() + time)
    }

    held = kernel.battery() + kernel.emergency() + ids.sum(id => kernel.level(id))
    expect kernel.spent() + held == charge
    expect kernel.emergency() == set_aside - kernel.spent_by(urgent)
  }
}

test "the largest emergency reserve pays for a job of just that cost, and for no larger one" {
  most = Int.max_value()
  radio = Radio { startup_cost: 0, awake_for: 0 }
  var kernel = Kernel.new(Handheld { charge: most, emergency: most, radio, drain_period: most })
  urgent = kernel.add_emergency_task()
  kernel.submit(urgent, each(compute(2, most / 2 + 1), compute(most, 2), compute(most, most)))
  expect kernel.run_until(0) == [:unaffordable(urgent)] and kernel.emergency() == most

  kernel.submit(urgent, each(compute(1, most), compute(7, most / 7), compute(most, 1)))
  expect kernel.run_until(most) == [:finished(urgent)] and kernel.emergency() == 0
}

test "the largest charge can be given away whole, and pays for the receiver's message" {
  most = Int.max_value()
  radio = Radio { startup_cost: 1, awake_for: 0 }
  var kernel = Kernel.new(Handheld { charge: most, emergency: 0, radio })
  (giver, receiver) = (kernel.add_reserve(), kernel.add_reserve())
  _ = kernel.add_tap(:battery, giver, most)
  task = kernel.add_task(receiver)
  kernel.submit(task, :send(most - 1))
  kernel.run_until(1)
  kernel.give(giver, receiver, most)
  expect kernel.run_until(1) == [:radio_started, :finished(task)] and kernel.spent_by(task) == most
}
