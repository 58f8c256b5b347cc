// Gives the kernel and the plain model the same calls, and compares all that a caller can see.
import random { Rng }
import reserves { Event, Handheld, Job, Kernel, ReserveId, Source, TapId, TaskId }
import ./draws { random_floor, random_handheld, random_payment }
import ./helpers { compute }
import ./model { Model }

// The model numbers its reserves from 1, so `reserves[i]` is its reserve i + 1.
type Pair {
  kernel: Kernel,
  model: Model,
  handheld: Handheld,
  unit: Int,  // Every energy and power that they're given is a multiple of this.
  has_floors: Bool,
  has_gifts: Bool,
  reserves: List<ReserveId> = [],
  taps: List<TapId> = [],
  tasks: List<TaskId> = [],
}

fn random_pair(edit rng: Rng, is_huge: Bool, has_floors: Bool, has_gifts: Bool) -> Pair {
  (handheld, unit) = random_handheld(edit rng, is_huge)
  Handheld { charge, emergency, radio, drain_period } = handheld
  Pair {
    kernel: Kernel.new(handheld),
    model: Model {
      battery: charge - emergency,
      drain_period,
      startup_cost: radio.startup_cost,
      awake_for: radio.awake_for,
      reserves: [model.emergency_reserve(emergency)],
    },
    handheld,
    unit,
    has_floors,
    has_gifts,
  }
}

fn Pair.add_reserve(edit self) {
  @reserves.push(@kernel.add_reserve())
  @model.reserves.push(model.Reserve {})
}

// Reserve 0 stands for the emergency reserve.
fn Pair.add_task(edit self, reserve: Int) {
  @tasks.push(
    if reserve == 0 {
      @kernel.add_emergency_task()
    } else {
      @kernel.add_task(@reserves[reserve - 1])
    }
  )
  @model.tasks.push(model.Task { reserve })
}

fn Pair.add_tap(edit self, tap: model.Tap) {
  from: Source = if tap.from is some(id) { :reserve(@reserves[id - 1]) } else { :battery }
  added = some(@kernel.add_tap(from, @reserves[tap.to - 1], tap.rate)) catch _ { none }
  expect (added is not none) == @model.set_taps(@model.taps + [tap])
  if added is some(id) { @taps.push(id) }
}

fn Pair.set_rate(edit self, tap: Int, rate: Int) {
  var taps = copy @model.taps, is_set = true
  taps[tap].rate = rate
  @kernel.set_rate(@taps[tap], rate) catch _ { is_set = false }
  expect is_set == @model.set_taps(taps)
}

fn Pair.set_floor(edit self, reserve: Int, floor: Int) {
  @kernel.set_floor(@reserves[reserve - 1], floor)
  @model.set_floor(reserve, floor)
}

fn Pair.give(edit self, from: Int, to: Int, amount: Int) {
  var refusal: model.Refusal? = none
  @kernel.give(@reserves[from - 1], @reserves[to - 1], amount) catch e {
    refusal = match e {
      :same_reserve => :same_reserve
      :more_than_held => :more_than_held
      :takes_expired => :takes_expired
      :receiver_cut_off => :receiver_cut_off
    }
  }

  expect refusal == @model.give(from, to, amount)
}

fn Pair.submit(edit self, task: Int, job: model.Job) {
  var is_accepted = true
  @kernel.submit(@tasks[task], real_job(job)) catch _ { is_accepted = false }
  expect is_accepted == @model.submit(task, job)
}

// Returns whether there was an event.
fn Pair.next_event(edit self, deadline: Int) -> Bool {
  expected = @model.next_event(deadline)
  expect @kernel.next_event(deadline) == expected.map(event => @real_event(event))
  expected is not none
}

fn Pair.real_event(self, event: model.Event) -> Event {
  match event {
    :finished(task) => :finished(@tasks[task])
    :unaffordable(task) => :unaffordable(@tasks[task])
    :radio_started => :radio_started
    :cut_off(id) => :cut_off(@reserves[id - 1])
  }
}

fn real_job(job: model.Job) -> Job {
  match job {
    :compute(power, time) => compute(power, time)
    :send(cost) => :send(cost)
  }
}

fn Pair.expect_same(self) {
  expect @kernel.now() == @model.now and @kernel.battery() == @model.battery
  expect @kernel.emergency() == @model.level(0) and @kernel.pooled() == @model.pooled()
  expect @kernel.is_radio_awake() == (@model.now < @model.awake_until)
  expect @kernel.ordinary_energy() == @model.ordinary_energy()
  for i, id in @reserves {
    expect @kernel.level(id) == @model.level(i + 1)
    expect @kernel.givable(id) == @model.givable(i + 1)
    expect @kernel.floor(id) == @model.reserves[i + 1].floor
    expect @kernel.is_cut_off(id) == (@model.ordinary_energy() < @kernel.floor(id))
  }

  for i, task in @tasks {
    expect @kernel.spent_by(task) == @model.tasks[i].spent
    expect @kernel.job(task) == @model.tasks[i].job.map(job => real_job(job))
  }

  held = @kernel.battery() + @kernel.emergency() + @reserves.sum(id => @kernel.level(id))
  expect @kernel.spent() + held == @handheld.charge
}

fn Pair.random_job(self, edit rng: Rng) -> model.Job {
  payment = random_payment(edit rng, @model.ordinary_energy(), @unit)
  if rng.below(2) == 0 { return :send(payment) }
  :compute(payment, rng.below([4, 50][rng.below(2)]))
}

// Many gifts are just what the giver holds or may give, or a little more or less.
fn Pair.random_gift(self, edit rng: Rng, from: Int) -> Int {
  limit = [@model.level(from), @model.givable(from)][rng.below(2)]
  match rng.below(8) {
    0 => limit.checked_add(1) else 0
    1 | 2 => limit
    3 | 4 => max(limit - @unit * rng.below(4), 0)
    else => @unit * rng.below(limit / @unit + 1)
  }
}

fn Pair.take_random_step(edit self, edit rng: Rng) {
  reserve = 1 + rng.below(@reserves.size)
  task = rng.below(@tasks.size)
  if @has_floors and rng.below(8) == 0 {
    in_use = @model.reserves[1..].map(other => other.floor)
    high = [@handheld.charge, Int.max_value()]
    return @set_floor(
      reserve,
      random_floor(edit rng, @model.ordinary_energy(), in_use, high, @unit),
    )
  }

  if @has_gifts and rng.below(4) == 0 {
    return @give(reserve, 1 + rng.below(@reserves.size), @random_gift(edit rng, reserve))
  }

  match rng.below(20) {
    0 => if @reserves.size < 6 { @add_reserve() }
    1 => @add_task(rng.below(@reserves.size + 1))
    2 => if @taps.size < 8 {
      from = if rng.below(2) == 0 { none } else { some(1 + rng.below(@reserves.size)) }
      @add_tap(model.Tap { from, to: reserve, rate: @unit * rng.below(5) })
    }
    3 | 4 => @set_rate(rng.below(@taps.size), @unit * rng.below(6))
    5..=10 => @submit(task, @random_job(edit rng))
    11 | 12 => expect @kernel.cancel(@tasks[task]) == @model.cancel(task)
    13..=18 => _ = @next_event(@model.now + rng.below(20) - 2)
    else => {
      deadline = @model.now + rng.below(200)
      while @next_event(deadline) { @expect_same() }
    }
  }
}

fn compare_random_run(seed: u32, is_huge: Bool, has_floors: Bool = false, has_gifts: Bool = false) {
  var rng = random.new(seed)
  var pair = random_pair(edit rng, is_huge, has_floors, has_gifts)
  for reserve in 1..=1 + rng.below(4) {
    pair.add_reserve()
    pair.add_tap(model.Tap { from: none, to: reserve, rate: pair.unit * rng.below(5) })
    pair.add_task(reserve)
  }

  for _ in 0..200 {
    pair.take_random_step(edit rng)
    pair.expect_same()
  }
}

test "the kernel does just what the plain model does, with no floors or gifts" (seed: u32) {
  compare_random_run(seed, is_huge: false)
}

test "the kernel matches the model with a charge that only just fits in an Int" (seed: u32) {
  compare_random_run(seed, is_huge: true)
}

test "the kernel matches the model with floors" (seed: u32) {
  compare_random_run(seed, is_huge: false, has_floors: true)
}

test "the kernel matches the model when a floor and a payment add up to more than an Int can hold" (
  seed: u32,
) {
  compare_random_run(seed, is_huge: true, has_floors: true)
}

test "the kernel matches the model with gifts" (seed: u32) {
  compare_random_run(seed, is_huge: false, has_floors: each(false, true), has_gifts: true)
}

test "the kernel matches the model with gifts of up to the largest Int" (seed: u32) {
  compare_random_run(seed, is_huge: true, has_floors: each(false, true), has_gifts: true)
}
