// A plain, slow kernel to compare the real one with. It visits every tap and reserve in every
// millisecond, and shares no code with the real one. Reserve 0 is the emergency reserve.

// Some energy, and the drain period in which it left the battery.
data Lot { period: Int, amount: Int }

// The oldest lot comes first, and so does the task whose turn it is.
pub data Reserve {
  lots: List<Lot> = [],
  queue: List<Int> = [],
  floor: Int = 0,
  is_cut_off: Bool = false,
}

// A tap that's from none is from the battery.
pub data Tap { from: Int?, to: Int, rate: Int }

pub type Job = compute(Int, Int) | send(Int)
pub data Task { reserve: Int, job: Job? = none, spent: Int = 0 }
pub type Event = finished(Int) | radio_started | unaffordable(Int) | cut_off(Int)
pub type Refusal = same_reserve | more_than_held | takes_expired | receiver_cut_off

pub data Model {
  battery: Int,
  drain_period: Int,
  startup_cost: Int,
  awake_for: Int,
  awake_until: Int = 0,
  now: Int = 0,
  reserves: List<Reserve>,
  taps: List<Tap> = [],
  tasks: List<Task> = [],
  line: List<Int> = [],
  waiting: List<Int> = [],  // The reserves that wait for the radio.
  events: List<Event> = [],
}

pub fn emergency_reserve(amount: Int) -> Reserve { Reserve { lots: [Lot { period: 0, amount }] } }

pub fn Model.level(self, id: Int) -> Int { @reserves[id].lots.sum(lot => lot.amount) }

pub fn Model.givable(self, id: Int) -> Int {
  @reserves[id].lots.filter(lot => not @has_expired(lot)).sum(lot => lot.amount)
}

fn Model.has_expired(self, lot: Lot) -> Bool { lot.period + 2 <= @now / @drain_period }

fn net_rate(taps: [Tap], id: Int) -> Int {
  inflow = taps.sum(tap => if tap.to == id { tap.rate } else { 0 })
  inflow - taps.sum(tap => if tap.from == id { tap.rate } else { 0 })
}

// Replaces all the taps, and returns true, if the new ones are allowed.
pub fn Model.set_taps(edit self, taps: [Tap]) -> Bool {
  if taps.any(tap => tap.from == tap.to) { return false }
  for id in 0..@reserves.size {
    if net_rate(taps, id) < 0 { return false }
  }

  @taps = copy taps
  true
}

pub fn Model.set_floor(edit self, id: Int, floor: Int) {
  @reserves[id].floor = floor
  if floor <= @ordinary_energy() { @reserves[id].is_cut_off = false }
  @judge_all()
}

// Returns why the gift was refused, if it was.
pub fn Model.give(edit self, from: Int, to: Int, amount: Int) -> Refusal? {
  if from == to { return :same_reserve }
  if amount > @level(from) { return :more_than_held }
  if amount > @givable(from) { return :takes_expired }
  if amount > 0 and @reserves[to].is_cut_off { return :receiver_cut_off }

  var gift = List<Lot>(), owed = amount
  for at in reverse 0..@reserves[from].lots.size {
    edit lot = @reserves[from].lots[at]
    part = min(owed, lot.amount)
    if part > 0 { gift.push(Lot { period: lot.period, amount: part }) }
    lot.amount -= part
    owed -= part
  }

  @reserves[to].lots = (@reserves[to].lots + gift).sorted_by(lot => lot.period)
  if @reserves[from].queue.first() is some(task)
      and @tasks[task].job is some(:compute(payment, _) | :send(payment))
      and payment > @level(from) {
    @line.retain(other => other != from)
    @stop_waiting(from)
  }

  @consider(to)
  @judge_all()
  none
}

pub fn Model.submit(edit self, task: Int, job: Job) -> Bool {
  if @tasks[task].job is not none { return false }
  id = @tasks[task].reserve
  if job is :compute(_, 0) {
    @events.push(:finished(task))
  } else {
    @tasks[task].job = job
    @reserves[id].queue.push(task)
    @consider(id)
    @judge_all()
  }

  true
}

pub fn Model.cancel(edit self, task: Int) -> Bool {
  if @tasks[task].job is none { return false }
  id = @tasks[task].reserve
  if @reserves[id].queue[0] == task {
    @line.retain(other => other != id)
    @stop_waiting(id)
    @drain(id)
  }

  @drop_job(task)
  @consider(id)
  @judge_all()
  true
}

pub fn Model.next_event(edit self, deadline: Int) -> Event? {
  loop {
    if not @events.is_empty() { return @events.remove(0) }
    if @is_startup_covered() {
      @judge_start()
    } else if @waiting.has(0) {
      @give_up(0)
    } else if @now < deadline {
      @tick()
    } else {
      return none
    }
  }
}

pub fn Model.pooled(self) -> Int { @waiting.sum(id => @offer(id)) }

fn Model.offer(self, id: Int) -> Int { @level(id) - @message_cost(id) }

fn Model.message_cost(self, id: Int) -> Int {
  some(:send(cost)) = @tasks[@reserves[id].queue[0]].job else panic("it has no message")
  cost
}

// The order of `waiting` only decides who pays an odd nanojoule, and the order of the events. The
// kernel doesn't promise an order, but this follows it so that the two can be compared exactly.
fn Model.stop_waiting(edit self, id: Int) {
  var ordinary = @waiting.filter(other => other != 0)
  if ordinary.find(id) is some(at) { _ = ordinary.swap_remove(at) }
  @waiting = ordinary + @waiting.filter(other => other == 0 and id != 0)
}

fn Model.is_startup_covered(self) -> Bool { not @waiting.is_empty() and @pooled() >= @startup_cost }

// Tries the start on a copy, to see what it would leave.
fn Model.judge_start(edit self) {
  var trial = copy self
  trial.pay_for_start()
  if @waiting.all(id => trial.ordinary_energy() >= @reserves[id].floor) { return @start_radio() }

  highest = @waiting.map(id => @reserves[id].floor).max()
  for id in @waiting.filter(id => @reserves[id].floor == highest).sorted() { @give_up(id) }
  if @is_startup_covered() { @judge_start() }
}

fn Model.pay_for_start(edit self) {
  ordinary = @waiting.filter(id => id != 0)
  var owed = @startup_cost, pool = ordinary.sum(id => @offer(id))
  for id in reverse ordinary {
    offer = @offer(id)
    share = if owed >= pool { offer } else { Int((i128(owed) * offer + pool - 1) / pool) }
    @pay(@reserves[id].queue[0], @message_cost(id) + share)
    owed -= share
    pool -= offer
  }

  if @waiting.has(0) {
    @pay(@reserves[0].queue[0], @message_cost(0) + owed)
  } else {
    expect owed == 0
  }
}

fn Model.start_radio(edit self) {
  senders = @waiting.filter(id => id != 0) + @waiting.filter(id => id == 0)
  @pay_for_start()
  @waiting = []
  @awake_until = @now + @awake_for
  @events.push(:radio_started)
  for id in senders { @finish(@reserves[id].queue[0]) }
  for id in senders { @consider(id) }
  @judge_all()
}

fn Model.tick(edit self) {
  running = if @line.is_empty() { none } else { some(@reserves[@line.remove(0)].queue[0]) }
  if running is some(task) and @tasks[task].job is some(:compute(power, _)) { @pay(task, power) }
  @flow()
  @now += 1

  if running is some(task) and @tasks[task].job is some(:compute(power, time)) {
    id = @tasks[task].reserve
    if time == 1 {
      @finish(task)
    } else {
      @drop_job(task)
      @tasks[task].job = :compute(power, time - 1)
      @reserves[id].queue.push(task)
    }

    @consider(id)
  }

  @judge_all()
  for id in 0..@reserves.size {
    @consider(id)
    @judge_all()
  }
}

// Drops every first job that needs too much, and cuts off every reserve whose floor is too high.
// The kernel doesn't promise this order either.
fn Model.judge_all(edit self) {
  loop {
    hopeless = List
      .filled_by(@reserves.size, id => id)
      .filter(id => @needs_too_much(id) or @is_due_for_cut_off(id))
    if hopeless.is_empty() { return }
    for id in hopeless {
      if @needs_too_much(id) { @give_up(id) }
      if @is_due_for_cut_off(id) { @cut_off(id) }
    }
  }
}

fn Model.is_due_for_cut_off(self, id: Int) -> Bool {
  not @reserves[id].is_cut_off and @ordinary_energy() < @reserves[id].floor
}

fn Model.cut_off(edit self, id: Int) {
  @battery += @level(id)
  @reserves[id].lots = []
  @reserves[id].is_cut_off = true
  @events.push(:cut_off(id))
}

pub fn Model.ordinary_energy(self) -> Int {
  var energy = @battery
  for id in 1..@reserves.size { energy += @level(id) }
  energy
}

// Whether it's an ordinary reserve whose first job's next payment, plus its floor, is more than the
// ordinary energy.
fn Model.needs_too_much(self, id: Int) -> Bool {
  if id == 0 { return false }
  task = @reserves[id].queue.first() else return false
  @tasks[task].job is some(:compute(payment, _) | :send(payment))
    and i128(payment) + @reserves[id].floor > @ordinary_energy()
}

fn Model.flow(edit self) {
  var demand = @taps.sum(tap => if tap.from is none { tap.rate } else { 0 })
  for id, reserve in @reserves {
    if reserve.is_cut_off { demand -= net_rate(@taps, id) }
  }

  if demand > @battery { return }
  @battery -= demand
  period = @now / @drain_period
  for id in 1..@reserves.size {
    if @reserves[id].is_cut_off { continue }
    amount = net_rate(@taps, id)
    edit lots = @reserves[id].lots
    if lots.last()?.period != period { lots.push(Lot { period, amount: 0 }) }
    lots[lots.size - 1].amount += amount
  }
}

// Drains a reserve that has no job, or moves its first job along if it can pay.
fn Model.consider(edit self, id: Int) {
  task = @reserves[id].queue.first() else return @drain(id)
  if id == 0 and @tasks[task].job is some(job) and @level(0) < cost_to_finish(job) {
    return @give_up(0)
  }

  if @needs_too_much(id) { return @give_up(id) }
  if @tasks[task].job is some(:compute(power, _)) and @level(id) >= power { @line.push_unique(id) }
  if @tasks[task].job is some(:send(cost)) and @level(id) >= cost {
    if @now >= @awake_until { return @waiting.push_unique(id) }
    @pay(task, cost)
    @finish(task)
    @consider(id)
  }
}

fn cost_to_finish(job: Job) -> i128 {
  match job {
    :compute(power, time) => i128(power) * time
    :send(cost) => cost
  }
}

fn Model.pay(edit self, task: Int, amount: Int) {
  id = @tasks[task].reserve
  var owed = amount
  for edit lot in @reserves[id].lots {
    part = min(owed, lot.amount)
    lot.amount -= part
    owed -= part
  }

  expect owed == 0
  @tasks[task].spent += amount
  @drain(id)
}

fn Model.drain(edit self, id: Int) {
  if id == 0 { return }
  while @reserves[id].lots.first() is some(lot) and @has_expired(lot) {
    @battery += @reserves[id].lots.remove(0).amount
  }
}

fn Model.give_up(edit self, id: Int) {
  task = @reserves[id].queue[0]
  @line.retain(other => other != id)
  @stop_waiting(id)
  @drain(id)
  @drop_job(task)
  @events.push(:unaffordable(task))
  @consider(id)
}

fn Model.finish(edit self, task: Int) {
  @drop_job(task)
  @events.push(:finished(task))
}

fn Model.drop_job(edit self, task: Int) {
  id = @tasks[task].reserve
  @tasks[task].job = none
  @reserves[id].queue.retain(other => other != task)
}
