// Checks when messages go and who pays for the radio, in random runs and without the model.
import random
import reserves { Energy, Handheld, Kernel, Radio, TaskId }
import ./helpers { fed_reserve }
import ./world { Step, random_world }

fn starts(step: Step) -> Int { step.events.count(event => event is :radio_started) }

// The cost of the message that a task sent in this step, if it sent one.
fn sent(step: Step, task: TaskId) -> Int? {
  if step.job(task) is some(:send(cost)) and step.events.has(:finished(task)) { cost } else { none }
}

test "a message goes only while the radio is awake, and its senders pay for each start" (
  seed: u32,
) {
  var rng = random.new(seed)
  var run = random_world(edit rng, has_floors: each(false, true), has_gifts: each(false, true))
  var awake_until = 0
  Radio { startup_cost, awake_for } = run.handheld.radio
  for step in run.random_steps(edit rng) {
    now = step.after.now()
    var is_on = now < awake_until
    for event in step.events {
      if event is :radio_started {
        expect now >= awake_until
        awake_until = now + awake_for
        is_on = true
      }

      if event is :finished(task) and sent(step, task) is not none { expect is_on }
    }

    expect step.after.is_radio_awake() == (now < awake_until)
    shares =
      run.tasks.filter_map(task => sent(step, task.id).map(cost => step.billed(task.id) - cost))
    expect shares.all(share => share >= 0) and shares.sum() == starts(step) * startup_cost
    expect starts(step) <= shares.size
  }
}

test "no message waits that could go" (seed: u32) {
  var rng = random.new(seed)
  var run = random_world(edit rng, has_floors: each(false, true), has_gifts: each(false, true))
  for step in run.random_steps(edit rng) {
    kernel = step.after

    // These are offered by reserves that can pay for a message, whichever task's turn it is.
    offers = run.reserves.filter_map(id => {
      var most: Int? = none
      for job in run.tasks_of(id).filter_map(task => kernel.job(task)) {
        :send(cost) = job else return none
        most = max(most else 0, cost)
      }

      Energy.of(kernel.level(id) - try most)
    })

    if not offers.is_empty() {
      expect not kernel.is_radio_awake()
      expect offers.sum() <= kernel.pooled() < run.handheld.radio.startup_cost
    }

    // An emergency message only ever waits for the turn of an emergency compute job.
    urgent = run.tasks_of(none).filter_map(task => kernel.job(task))
    expect urgent.is_empty() or urgent.any(job => job is :compute(_))
  }
}

// A reserve holds its task's message cost, and `spare` more.
data Sender { cost: u8, spare: u8 }
type Senders = List<Sender> where it.size <= 6

test "ordinary tasks share a start by what they can spare, and an emergency task pays the rest" (
  senders: Senders,
  upload: u8?,
  emergency: u8,
  startup_cost: u8,
) {
  radio = Radio { startup_cost, awake_for: 0 }
  var kernel = Kernel.new(Handheld { charge: 10_000, emergency, radio })
  tasks = senders.map(sender => {
    id = fed_reserve(edit kernel, Int(sender.cost) + sender.spare)
    kernel.add_task(id)
  })

  kernel.run_until(1)
  for at, task in tasks { kernel.submit(task, :send(senders[at].cost)) }
  urgent = kernel.add_emergency_task()
  if upload is some(cost) { kernel.submit(urgent, :send(cost)) }
  events = kernel.run_until(1)

  spare = senders.sum(sender => Int(sender.spare))
  shortfall = max(startup_cost - spare, 0)
  upload_bill = upload.map(cost => cost + shortfall)
  is_uploaded = upload_bill is some(bill) and bill <= emergency
  is_started = is_uploaded or (not senders.is_empty() and shortfall == 0)
  expect events.count(event => event is :radio_started) == Int(is_started)
  expect events.has(:finished(urgent)) == is_uploaded
  expect events.has(:unaffordable(urgent)) == (upload is not none and not is_uploaded)
  expect kernel.emergency() == emergency - if is_uploaded { upload_bill else 0 } else { 0 }

  for at, task in tasks {
    expect events.has(:finished(task)) == is_started
    if not is_started {
      expect kernel.spent_by(task) == 0
      continue
    }

    // Rounding moves a share by less than a nanojoule for each task.
    share = kernel.spent_by(task) - senders[at].cost
    fair = (startup_cost - shortfall) * senders[at].spare
    expect 0 <= share <= senders[at].spare
    expect (share * spare - fair).abs() < max(senders.size * spare, 1)
  }
}
