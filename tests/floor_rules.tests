// Checks what floors promise, in random runs and without the model.
import random
import reserves { Handheld, Kernel, Radio }
import ./helpers { fed_reserve }
import ./world { next_payment, random_world }

test "no reserve's tasks spend what its floor leaves for others" (seed: u32) {
  var rng = random.new(seed)
  var run = random_world(edit rng, has_floors: true, has_gifts: each(false, true))
  for step in run.random_steps(edit rng) {
    var floors = List<Int>()
    for id in run.reserves {
      billed = run.tasks_of(id).sum(task => step.billed(task))
      if billed == 0 { continue }
      expect run.ordinary_energy(step.before) - billed >= step.after.floor(id)
      floors.push(step.after.floor(id))
    }

    // Whoever paid last left their own floor.
    if floors.min() is some(lowest) { expect run.ordinary_energy(step.after) >= lowest }
  }
}

test "a reserve is cut off just while its floor is too high, and is reported as that begins" (
  seed: u32,
) {
  var rng = random.new(seed)
  var run = random_world(edit rng, has_floors: true, has_gifts: each(false, true))
  for step in run.random_steps(edit rng) {
    kernel = step.after
    expect kernel.ordinary_energy() == run.ordinary_energy(kernel)
    for id in run.reserves {
      was_below = run.ordinary_energy(step.before) < step.before.floor(id)
      is_below = run.ordinary_energy(kernel) < kernel.floor(id)
      expect kernel.is_cut_off(id) == is_below
      expect step.events.count(event => event == :cut_off(id)) == Int(is_below and not was_below)
      if is_below {
        expect kernel.level(id) == 0 and run.tasks_of(id).all(task => kernel.job(task) is none)
      }
    }
  }
}

test "a job is dropped when it wouldn't leave its floor, and otherwise only for a start" (
  seed: u32,
) {
  var rng = random.new(seed)
  var run = random_world(edit rng, has_floors: true, has_gifts: each(false, true))
  for step in run.random_steps(edit rng) {
    energy = run.ordinary_energy(step.after)
    messages = run.tasks.sum(task => if step.job(task.id) is some(:send(cost)) { cost } else { 0 })
    for id in run.reserves {
      floor = step.after.floor(id)
      tasks = run.tasks_of(id)

      // One of these is first.
      payments = tasks.filter_map(task => step.after.job(task)).map(job => next_payment(job))
      if payments.min() is some(least) { expect least + floor <= energy }

      for task in tasks {
        if step.events.has(:unaffordable(task)) and next_payment(step.job(task)) + floor <= energy {
          expect step.job(task) is some(:send(_)) and step.billed(task) == 0
          expect floor > max(energy - run.handheld.radio.startup_cost - messages, 0)
        }
      }
    }
  }
}

// Its floor is that much below the ordinary energy. There are few margins, so that floors tie.
data Sender { cost: Int where 0 <= it < 20, spare: u8, margin: Int where 1 <= it < 12 }
type Senders = List<Sender> where it.size <= 6

test "a start leaves each sender's floor, and drops no message that it could have kept" (
  senders: Senders,
  startup_cost: u8,
) {
  radio = Radio { startup_cost, awake_for: 0 }
  var kernel = Kernel.new(Handheld { charge: 10_000, emergency: 0, radio })
  ids = senders.map(sender => fed_reserve(edit kernel, sender.cost + sender.spare))
  tasks = ids.map(id => kernel.add_task(id))
  kernel.run_until(1)
  for at, sender in senders {
    kernel.set_floor(ids[at], 10_000 - 25 * sender.margin)
    kernel.submit(tasks[at], :send(sender.cost))
  }

  events = kernel.run_until(1)
  for at, sender in senders {
    // These would still be waiting when its floor was the highest.
    group = senders.filter(other => other.margin >= sender.margin)
    is_covered = group.sum(other => Int(other.spare)) >= startup_cost
    is_too_costly = startup_cost + group.sum(other => other.cost) > 25 * sender.margin
    expect events.has(:unaffordable(tasks[at])) == (is_covered and is_too_costly)
    if events.has(:finished(tasks[at])) {
      expect kernel.ordinary_energy() >= kernel.floor(ids[at])
    } else {
      expect kernel.spent_by(tasks[at]) == 0
    }
  }

  still_waits = tasks.any(task => kernel.job(task) is not none)
  expect not still_waits or kernel.pooled() < startup_cost
}
