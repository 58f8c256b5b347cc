// Checks which ordinary jobs are dropped and when, in random runs and without the model.
import random
import reserves { TaskId }
import ./world { Step, next_payment, random_world }

// Follows the order in which one reserve's tasks come first. Only the first is served or dropped.
fn follow(edit queue: List<TaskId>, tasks: [TaskId], step: Step) {
  if step.call is :submit(task, job) and tasks.has(task) {
    if job is :compute(work) and work.time == 0 { return }
    queue.push(task)
  }

  if step.call is :cancel(task) { queue.retain(other => other != task) }
  if queue.first() is some(task) and step.turns(task) > 0 and not step.events.has(:finished(task)) {
    queue.push(queue.remove(0))
  }

  for event in step.events {
    if event is :finished(task) | :unaffordable(task) and tasks.has(task) {
      expect queue.remove(0) == task
    }
  }
}

test "a job that's first in its reserve is dropped just when the ordinary energy can't cover it" (
  seed: u32,
) {
  var rng = random.new(seed)
  var run = random_world(edit rng, has_gifts: each(false, true))
  steps = run.random_steps(edit rng)
  for id in run.reserves {
    tasks = run.tasks_of(id)
    var queue = List<TaskId>()
    for step in steps {
      follow(edit queue, tasks, step)
      energy = run.ordinary_energy(step.after)
      if queue.first() is some(task) { expect next_payment(step.after.job(task)) <= energy }
      for task in tasks {
        expect (step.after.job(task) is not none) == queue.has(task)
        if step.events.has(:unaffordable(task)) { expect next_payment(step.job(task)) > energy }
      }
    }
  }
}
