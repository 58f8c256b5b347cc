// Checks who gets the processor and what they're billed, in random runs and without the model.
import random
import reserves { Kernel, ReserveId, TaskId }
import ./world { World, random_world }

// Whether a reserve has work for the processor and can pay for it, whichever task's turn it is.
fn is_ready(run: World, kernel: Kernel, reserve: ReserveId?) -> Bool {
  level = if reserve is some(id) { kernel.level(id) } else { kernel.emergency() }
  jobs = run.tasks_of(reserve).filter_map(task => kernel.job(task))
  not jobs.is_empty() and jobs.all(job => job is :compute(work) and work.power <= level)
}

test "one task runs at a time, and its own reserve pays for each millisecond as it starts" (
  seed: u32,
) {
  var rng = random.new(seed)
  var run = random_world(edit rng, has_gifts: each(false, true))
  for step in run.random_steps(edit rng) {
    expect run.tasks.sum(task => step.turns(task.id)) <= step.after.now() - step.before.now()
    for task in run.tasks {
      level = if task.reserve is some(id) { step.before.level(id) } else { step.before.emergency() }
      match step.job(task.id) {
        some(:compute(work)) => {
          expect step.billed(task.id) == work.power * step.turns(task.id) <= level
        }
        some(:send(_)) => expect step.billed(task.id) == 0 or step.events.has(:finished(task.id))
        none => expect step.billed(task.id) == 0 and not step.events.has(:finished(task.id))
      }
    }
  }
}

test "the processor never rests while a reserve can pay, and nobody waits for two turns of another" (
  seed: u32,
) {
  var rng = random.new(seed)
  var run = random_world(edit rng, has_gifts: each(false, true))
  steps = run.random_steps(edit rng)
  for reserve in run.reserves.map(id => some(id)) + [none] {
    var ahead = List<ReserveId?>()  // These have had a turn since it became ready.
    for step in steps {
      runner = run.tasks.first_where(task => step.turns(task.id) > 0)
      if step.call is not :wait(_) or not is_ready(run, step.before, reserve) {
        ahead.clear()
      } else if runner is some(task) and task.reserve == reserve {
        ahead.clear()
      } else {
        expect runner is some(task) and not ahead.has(task.reserve)
        ahead.push(runner?.reserve)
      }
    }
  }
}

test "of the tasks that share a reserve, none gets two turns while another gets none" (seed: u32) {
  var rng = random.new(seed)
  var run = random_world(edit rng, has_gifts: each(false, true))
  steps = run.random_steps(edit rng)
  for task in run.tasks {
    others = run.tasks_of(task.reserve).filter(other => other != task.id)
    var ahead = List<TaskId>()
    for step in steps {
      if step.before.job(task.id) is none or step.turns(task.id) > 0 {
        ahead.clear()
      } else if others.first_where(other => step.turns(other) > 0) is some(runner) {
        expect not ahead.has(runner)
        ahead.push(runner)
      }
    }
  }
}
