// Checks what flows into each reserve and what drains from it, in random runs and without the
// model.
import random { Rng }
import reserves { Handheld, Kernel, Radio, ReserveId }
import ./helpers { add_app, compute, fed_reserve }
import ./world { Step, Task, World, random_world }

// What has flowed in during this drain period and the last.
data Recent { this_period: Int = 0, last_period: Int = 0 }

fn Recent.total(self) -> Int { @this_period + @last_period }

// Adds a step's inflow, which came before any end of the period.
fn Recent.add(edit self, inflow: Int, ends_period: Bool) {
  @this_period += inflow
  if ends_period { @last_period = replace(edit @this_period, 0) }
}

// Makes random calls, and returns each step with how long the taps ran in it. That's read from the
// level of an idle reserve whose tap brings 1.
fn metered_steps(edit run: World, edit rng: Rng) -> List<(Step, Int)> {
  meter = fed_reserve(edit run.kernel, 1)
  var steps = List<(Step, Int)>(), recent = Recent {}
  for step in run.random_steps(edit rng) {
    kept = if run.ends_period(step) { recent.this_period } else { recent.total() }
    flowed = step.after.level(meter) - kept
    recent.add(flowed, run.ends_period(step))
    steps.push((step, flowed))
  }

  steps
}

fn net_rate(step: Step, id: ReserveId) -> Int {
  inflow = step.taps.filter(tap => tap.to == id).sum(tap => tap.rate)
  inflow - step.taps.filter(tap => tap.from == :reserve(id)).sum(tap => tap.rate)
}

// A turn that draws no power isn't billed, so `Step.turns` can't see it if its job is then dropped.
// This is whether a task may have had one, and sent back enough expired energy to meet the demand.
fn hides_turn(step: Step, task: Task, demand: Int) -> Bool {
  id = task.reserve else return false
  some(:compute(work)) = step.job(task.id) else return false
  expired = step.before.level(id) - step.before.givable(id)
  work.power == 0
    and step.events.has(:unaffordable(task.id))
    and step.before.battery() + expired >= demand
}

test "a free turn sends expired energy back in time for the taps, though its job is then dropped" {
  radio = Radio { startup_cost: 0, awake_for: 0 }
  var kernel = Kernel.new(Handheld { charge: 13, emergency: 0, radio, drain_period: 1 })
  (free, sender) = (add_app(edit kernel, 5, floor: 12), add_app(edit kernel, 1))
  kernel.submit(free.task, compute(0, 8))
  kernel.submit(sender.task, :send(3))
  expect kernel.run_until(2) == [] and kernel.battery() == 1 and kernel.level(sender.reserve) == 2
  expect kernel.run_until(3)
    == [:radio_started, :finished(sender.task), :unaffordable(free.task), :cut_off(free.reserve)]
}

test "the taps run in just those milliseconds when the battery can feed them all" (seed: u32) {
  var rng = random.new(seed)
  var run = random_world(edit rng, has_floors: each(false, true), has_gifts: each(false, true))
  for (step, flowed) in metered_steps(edit run, edit rng) {
    cut_off_rate =
      run.reserves.filter(id => step.before.is_cut_off(id)).sum(id => net_rate(step, id))
    demand = 1 + step.taps.filter(tap => tap.from == :battery).sum(tap => tap.rate) - cut_off_rate
    if step.call is not :wait(_) {
      expect flowed == 0
    } else if step.before.battery() >= demand {
      expect flowed == 1
    } else if run.tasks.all(
      task => step.turns(task.id) == 0 and not hides_turn(step, task, demand)
    ) {
      expect flowed == 0  // A turn could have sent expired energy back, just in time.
    }
  }
}

test "a reserve keeps what's recent or saved for a job, and hoards nothing else" (seed: u32) {
  var rng = random.new(seed)
  var run = random_world(edit rng, has_floors: each(false, true))
  steps = metered_steps(edit run, edit rng)
  for id in run.reserves {
    tasks = run.tasks_of(id)
    var inflows = Recent {}
    for (step, flowed) in steps {
      expect step.after.net_rate(id) == net_rate(step, id)
      if step.after.is_cut_off(id) {
        expect step.after.level(id) == 0
        inflows = Recent {}
        continue
      }

      inflow = net_rate(step, id) * flowed
      recent_before_drain = inflows.total() + inflow
      inflows.add(inflow, run.ends_period(step))

      // Its tasks' bills come out of it, and it holds no more than that leaves.
      level = step.after.level(id)
      billed = tasks.sum(task => step.billed(task))
      undrained = step.before.level(id) + inflow - billed
      recent = inflows.total()
      expect 0 <= level <= undrained

      // The oldest energy is spent first. But once one job has been served or canceled, the expired
      // energy is gone, so another job in the same step has to use what's recent.
      changed_jobs = tasks.count(task => step.after.job(task) != step.job(task))
      expect level >= min(undrained, if changed_jobs > 1 { recent - billed } else { recent })

      if tasks.all(task => step.after.job(task) is none) {
        expect level <= recent
      } else if billed > 0 {
        expect level <= recent_before_drain
      } else if changed_jobs == 0 {
        expect level == undrained
      }
    }
  }
}

test "whatever is given, the reserves with no job hold no more than the taps recently brought" (
  seed: u32,
) {
  var rng = random.new(seed)
  var run = random_world(edit rng, has_floors: each(false, true), has_gifts: true)
  var recent = Recent {}
  for (step, flowed) in metered_steps(edit run, edit rng) {
    recent.add(flowed * run.reserves.sum(id => net_rate(step, id)), run.ends_period(step))
    idle = run.reserves.filter(id => run.tasks_of(id).all(task => step.after.job(task) is none))
    expect idle.sum(id => step.after.level(id)) <= recent.total()
  }
}
