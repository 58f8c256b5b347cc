// Checks what a user needs of emergency compute jobs, in random runs. It goes by the tasks' bills
// and knows nothing of turns, so it can catch a mistake that the kernel and the model share.
import random { Rng }
import reserves { Handheld, Job, Kernel, Radio, TaskId }
import ./helpers { compute, fed_reserve }

type Run {
  kernel: Kernel,
  tasks: List<TaskId>,
  emergency_tasks: List<TaskId>,
  // For each emergency task with a compute job, what it will have spent once that's finished.
  final_bills: Map<TaskId, i128> = Map(),
}

// Amounts are multiples of `unit`, so that ties are as common among huge ones as among small ones.
fn random_job(edit rng: Rng, unit: Int) -> Job {
  match rng.below(8) {
    0 | 1 => :send(unit * rng.below(30))
    2 => compute(1 + rng.below(4), Int.max_value())
    else => compute(unit * rng.below(4), rng.below(30))
  }
}

fn Run.submit(edit self, task: TaskId, job: Job) {
  @kernel.submit(task, job) catch _ { return }
  if @emergency_tasks.has(task) and job is :compute(work) {
    @final_bills[task] = i128(work.power) * work.time + @kernel.spent_by(task)
  }
}

// Runs to the deadline, and checks each stretch between two events.
fn Run.run_until(edit self, deadline: Int) {
  loop {
    before = copy @kernel
    event = @kernel.next_event(deadline)

    // The reserve only pays toward a job that it can pay to finish.
    for task, final_bill in @final_bills {
      if @kernel.spent_by(task) > before.spent_by(task) {
        expect final_bill - before.spent_by(task) <= before.emergency()
      }
    }

    match event else return {
      :finished(task) => if @final_bills.swap_remove(task) is some(final_bill) {
        expect @kernel.spent_by(task) == final_bill
      }
      // It only gives up on a job that it can't pay to finish.
      :unaffordable(task) => if @final_bills.swap_remove(task) is some(final_bill) {
        expect final_bill - @kernel.spent_by(task) > @kernel.emergency()
      }
      :radio_started => {}
      :cut_off(_) => panic("no reserve here has a floor")
    }
  }
}

test "the emergency reserve finishes each job that it can, and pays toward no other" (seed: u32) {
  var rng = random.new(seed)
  unit = [1, Int.max_value() / 200][rng.below(2)]
  radio = Radio { startup_cost: unit * rng.below(20), awake_for: rng.below(10) }
  emergency = unit * rng.below(200)
  var kernel = Kernel.new(Handheld { charge: Int.max_value(), emergency, radio })
  emergency_tasks = List.filled_by(1 + rng.below(3), _ => kernel.add_emergency_task())
  ordinary_tasks = List.filled_by(rng.below(3), _ => kernel.add_task(fed_reserve(edit kernel, 2)))
  var run = Run { kernel, tasks: emergency_tasks + ordinary_tasks, emergency_tasks }

  for _ in 0..40 {
    task = run.tasks[rng.below(run.tasks.size)]
    if rng.below(8) > 0 {
      run.submit(task, random_job(edit rng, unit))
    } else if run.kernel.cancel(task) {
      _ = run.final_bills.swap_remove(task)
    }

    run.run_until(run.kernel.now() + rng.below([3, 40][rng.below(2)]))
  }

  // No job is left waiting. Those that fit take under 30 turns each.
  run.run_until(run.kernel.now() + 300)
  expect run.final_bills.is_empty()
}
