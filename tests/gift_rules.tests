// Checks what gifts promise, in random runs and without the model.
import random
import ./world { expect_same, random_world }

test "a gift that's refused, or is of 0, makes no difference then or later" (seed: u32) {
  var rng = random.new(seed)
  var plain = random_world(edit rng, has_floors: each(false, true), has_gifts: true)
  var pestered = copy plain
  for _ in 0..100 {
    for from in plain.reserves {
      for to in plain.reserves {
        too_much = plain.kernel.level(from) + 1
        if from == to {
          expect pestered.kernel.give(from, to, rng.below(too_much + 1)) fails :same_reserve
        } else {
          expect pestered.kernel.give(from, to, too_much) fails :more_than_held
          pestered.kernel.give(from, to, 0)
        }
      }
    }

    expect_same(plain, pestered)
    call = plain.random_call(edit rng, longest_wait: 30)
    expect plain.apply(call) == pestered.apply(call)
  }
}

test "a gift that pays for no message only moves energy, and leaves every job and bill" (
  seed: u32,
) {
  var rng = random.new(seed)
  var run = random_world(edit rng, has_floors: each(false, true), has_gifts: true)
  for step in run.random_steps(edit rng) {
    :give(from, to, amount) = step.call else continue
    (before, after) = (step.before, step.after)
    expect after.now() == before.now()
    if not step.events.is_empty() {
      expect run.tasks_of(to).any(task => before.job(task) is some(:send(_)))
      continue
    }

    expect after.spent() == before.spent() and after.emergency() == before.emergency()
    for task in run.tasks {
      expect step.billed(task.id) == 0 and after.job(task.id) == before.job(task.id)
    }

    // It all arrives, unless the receiver is cut off, or is idle and is given a job's savings.
    has_job = run.reserves.filter(id => run.tasks_of(id).any(task => after.job(task) is not none))
    returned = after.battery() - before.battery()
    if after.is_cut_off(to) {
      expect returned == amount
    } else if has_job.has(to) or not has_job.has(from) {
      expect returned == 0
    }

    expect 0 <= returned <= amount
    for id in run.reserves {
      change = if id == from { -amount } else if id == to { amount - returned } else { 0 }
      expect after.level(id) == before.level(id) + change
      expect after.net_rate(id) == before.net_rate(id)
    }
  }
}

test "gifts between reserves with no job make energy drain neither sooner nor later" (seed: u32) {
  var rng = random.new(seed)
  var plain = random_world(edit rng, has_gifts: true)
  var generous = copy plain
  for _ in 0..200 {
    call = generous.random_call(edit rng, longest_wait: 30)
    if call is :submit(_, _) { continue }
    _ = generous.apply(call)
    if call is not :give(_, _, _) { _ = plain.apply(call) }
    expect generous.kernel.battery() == plain.kernel.battery()
  }
}
