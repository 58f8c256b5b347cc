// An idle reserve costs no work. Each test here takes many thousands of steps beside a crowd of
// idle reserves, so a kernel that visited them at any of those steps would run out of time.
import reserves { Energy, Event, Handheld, Kernel, Radio, ReserveId }
import ./helpers { compute, fed_reserve, small_kernel, start }

const crowd = 1_000_000
const rounds = 100_000
const period = 2

// Each of the crowd has a tap that brings 1, and a task whose job has been canceled.
fn crowded_kernel(battery: Energy) -> (Kernel, ReserveId) {
  var kernel = small_kernel(battery, period)
  for _ in 1..crowd { kernel.cancel(start(edit kernel, 1, compute(1, 1))) }
  id = fed_reserve(edit kernel, 1)
  (kernel, id)
}

test "idle reserves aren't visited as periods end, or when the state is read" {
  var (kernel, id) = crowded_kernel(10 * crowd)
  for round in 1..=rounds {
    expect kernel.next_event(round * period) is none
    expect kernel.level(id) == period and kernel.net_rate(id) == 1
    expect kernel.battery() == (10 - period) * crowd and kernel.emergency() == 500
    expect kernel.spent() == 0 and kernel.pooled() == 0 and not kernel.is_radio_awake()
  }
}

test "idle reserves aren't visited when the taps pause and start again" {
  var (kernel, id) = crowded_kernel(crowd)
  for round in 1..=rounds {
    expect kernel.next_event(round * period) is none and kernel.level(id) == round % 2
  }
}

test "idle reserves aren't visited when other tasks compute, send, wait or are canceled" {
  var (kernel, _) = crowded_kernel(1000 * crowd)
  id = kernel.add_reserve()
  tap = kernel.add_tap(:battery, id, 0)
  (task, rival) = (kernel.add_task(id), kernel.add_task(fed_reserve(edit kernel, 50)))
  urgent = kernel.add_emergency_task()
  var finished = 0
  for round in 0..rounds {
    kernel.set_rate(tap, 100 + round % 2)
    kernel.submit(task, if round % 2 == 0 { compute(300, 3) } else { :send(400) })
    kernel.submit(rival, compute(1, 99))
    kernel.submit(urgent, if round % 2 == 0 { compute(0, 2) } else { :send(501) })
    finished += kernel.run_until(kernel.now() + 15).count(event => event == :finished(task))
    expect kernel.cancel(rival) and kernel.job(rival) is none and kernel.spent_by(rival) > round
    expect kernel.next_event(kernel.now() + 1) is none
  }

  expect finished == rounds
}

test "idle reserves aren't visited when gifts are made" {
  var (kernel, idle) = crowded_kernel(1000 * crowd)
  (giver, receiver) = (fed_reserve(edit kernel, 10), kernel.add_reserve())
  kernel.submit(kernel.add_task(giver), :send(100 * crowd))
  task = kernel.add_task(receiver)
  kernel.run_until(1)
  for round in 1..=rounds {
    kernel.submit(task, compute(11, 1))
    expect kernel.givable(giver) == 10
    kernel.give(giver, idle, 10)
    kernel.give(idle, receiver, 11)
    expect kernel.run_until(round + 1) == [:finished(task)]
  }
}

test "dropping a job visits neither the idle reserves nor the jobs that still fit" {
  battery = 1000 * crowd
  var (kernel, _) = crowded_kernel(battery)

  // Each of these stops fitting a millisecond after the one before.
  doomed = List.filled_by(rounds, round => start(edit kernel, 0, :send(battery - round)))
  _ = start(edit kernel, 1, compute(1, 2 * rounds))
  for round, task in doomed {
    expect kernel.next_event(2 * rounds) == :unaffordable(task) and kernel.now() == round + 2
  }
}

test "idle reserves with a floor aren't visited, before they're cut off or afterward" {
  battery = 1000 * crowd
  var kernel = small_kernel(battery, period)

  // A third are cut off already, and a third never will be. The rest go one in each millisecond.
  warnings = List.filled_by(crowd / 3, at => {
    for floor in [battery + 1, 1 + at] { kernel.set_floor(fed_reserve(edit kernel, 1), floor) }
    id = fed_reserve(edit kernel, 1)
    kernel.set_floor(id, battery - at)
    id
  })

  expect kernel.run_until(0).size == crowd / 3
  _ = start(edit kernel, 1, compute(1, 2 * rounds))
  for round, id in warnings[..rounds] {
    expect kernel.next_event(2 * rounds) == :cut_off(id) and kernel.now() == round + 2
  }
}

test "a floor that holds up the radio is found without visiting the others that wait" {
  radio = Radio { startup_cost: crowd, awake_for: 0 }
  var kernel = Kernel.new(Handheld { charge: 10 * crowd, emergency: 0, radio })
  doomed = List.filled_by(rounds, round => {
    id = kernel.add_reserve()
    kernel.set_floor(id, 10 * crowd - round)
    task = kernel.add_task(id)
    kernel.submit(task, :send(0))
    task
  })

  sender = start(edit kernel, crowd, :send(0))
  expect kernel.run_until(1)[..rounds + 2]
    == doomed.map(task => Event.unaffordable(task)) + [:radio_started, :finished(sender)]
}
