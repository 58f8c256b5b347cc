// Checks what gifts promise, in random runs and without the model.
import random
import reserves { Job }
import ./helpers { compute, fed_reserve, small_kernel }
import ./world { expect_same, random_world }

test "a gift that's refused, or is of 0, makes no difference then or later" (seed: u32) {
  var rng = random.new(seed)
  var plain = random_world(edit rng, has_floors: each(false, true), has_gifts: true)
  var pestered = copy plain
  for _ in 0..100 {
    for from in plain.reserves {
      for to in plain.reserves {
        too_much = plain.kernel.level(from) + 1
        if from == to {
          expect pestered.kernel.give(from, to, rng.below(too_much + 1)) fails :same_reserve
        } else {
          expect pestered.kernel.give(from, to, too_much) fails :more_than_held
          givable = plain.kernel.givable(from)
          if givable < plain.kernel.level(from) {
            expect pestered.kernel.give(from, to, givable + 1) fails :takes_expired
          }

          if givable > 0 and plain.kernel.is_cut_off(to) {
            expect pestered.kernel.give(from, to, givable) fails :receiver_cut_off
          }

          pestered.kernel.give(from, to, 0)
        }
      }
    }

    expect_same(plain, pestered)
    call = plain.random_call(edit rng, longest_wait: 30)
    expect plain.apply(call) == pestered.apply(call)
  }
}

test "a gift that pays for no message only moves energy, and leaves every job and bill" (
  seed: u32,
) {
  var rng = random.new(seed)
  var run = random_world(edit rng, has_floors: each(false, true), has_gifts: true)
  for step in run.random_steps(edit rng) {
    :give(from, to, amount) = step.call else continue
    if step.is_refused { continue }
    (before, after) = (step.before, step.after)
    expect after.now() == before.now()
    if not step.events.is_empty() {
      expect run.tasks_of(to).any(task => before.job(task) is some(:send(_)))
      continue
    }

    expect after.spent() == before.spent() and after.emergency() == before.emergency()
    for task in run.tasks {
      expect step.billed(task.id) == 0 and after.job(task.id) == before.job(task.id)
    }

    expect after.battery() == before.battery()
    for id in run.reserves {
      change = if id == from { -amount } else if id == to { amount } else { 0 }
      expect after.level(id) == before.level(id) + change
      expect after.net_rate(id) == before.net_rate(id)
    }
  }
}

test "gifts between reserves with no job make energy drain neither sooner nor later" (seed: u32) {
  var rng = random.new(seed)
  var plain = random_world(edit rng, has_gifts: true)
  var generous = copy plain
  for _ in 0..200 {
    call = generous.random_call(edit rng, longest_wait: 30)
    if call is :submit(_, _) { continue }
    _ = generous.apply(call)
    if call is not :give(_, _, _) { _ = plain.apply(call) }
    expect generous.kernel.battery() == plain.kernel.battery()
  }
}

test "a gift gets the jobs that it covers done, if any of the giver's energy could" (seed: u32) {
  var rng = random.new(seed)
  for _ in 0..50 {
    (period, rate) = (1 + rng.below(20), 1 + rng.below(200))
    now = rng.below(6 * period)
    var kernel = small_kernel(1_000_000, period)
    (giver, receiver) = (fed_reserve(edit kernel, rate), kernel.add_reserve())
    if rng.below(2) == 0 { kernel.submit(kernel.add_task(giver), :send(500_000)) }
    kernel.run_until(now)

    // The messages come first, so they need one start of the radio, which costs 300.
    messages = List.filled_by(rng.below(3), _ => 1 + rng.below(30))
    work = List.filled_by(rng.below(3), _ => (1 + rng.below(30), 1 + rng.below(period)))
    startup = if messages.is_empty() { 0 } else { 300 }
    cost = startup + messages.sum() + work.sum(((power, time)) => power * time)
    end = now + work.sum(((_, time)) => time)

    // What came in before this is gone by the jobs' last millisecond.
    too_old = max(max(now, end - 1) / period - 1, 0) * period
    if cost > rate * (now - too_old) { continue }

    jobs =
      messages.map(message => Job.send(message)) + work.map(((power, time)) => compute(power, time))
    for job in jobs { kernel.submit(kernel.add_task(receiver), job) }
    kernel.give(giver, receiver, cost)
    expect kernel.run_until(end).count(event => event is :finished(_)) == jobs.size
    expect kernel.spent() == cost
  }
}

test "a gift stays until it's spent or passed on, the period ends or its receiver is cut off" (
  seed: u32,
) {
  var rng = random.new(seed)
  var run = random_world(edit rng, has_floors: each(false, true), has_gifts: true)
  steps = run.random_steps(edit rng)
  for id in run.reserves {
    var unspent = 0
    for step in steps {
      if step.call is :give(from, to, amount) and not step.is_refused {
        if id == to { unspent += amount }
        if id == from { unspent -= amount }
      }

      unspent = max(unspent - run.tasks_of(id).sum(task => step.billed(task)), 0)
      is_newly_cut_off = step.after.is_cut_off(id) and not step.before.is_cut_off(id)
      if run.ends_period(step) or is_newly_cut_off { unspent = 0 }
      expect step.after.level(id) >= unspent
    }
  }
}

test "a reserve can give just what it would still hold without its jobs" (seed: u32) {
  var rng = random.new(seed)
  var run = random_world(edit rng, has_gifts: true)
  for step in run.random_steps(edit rng) {
    :give(from, _, amount) = step.call else continue
    var jobless = copy step.before
    for task in run.tasks_of(from) { jobless.cancel(task) }

    // A cancel may have let the message behind it go.
    if jobless.spent() > step.before.spent() { continue }
    expect step.before.givable(from) == jobless.level(from)
    expect step.is_refused == (amount > jobless.level(from))
  }
}
