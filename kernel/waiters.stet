// The tasks that have the cost of their message in hand, and wait for the radio to start.
import ./ranking { Amount, Ranking }
import ./units { Energy }

pub data Waiter { task: Size, cost: Energy }

// `add` and `remove` keep the first four fields in step.
pub type Waiters {
  pub readonly ordinary: List<Waiter> = [],
  seats: List<Size> = [],                        // Where each task is in `ordinary`, if it's there.
  pub readonly ordinary_costs: Energy = 0,       // What the messages in `ordinary` add up to.
  pub readonly floors: Ranking = Ranking.new(),  // Each reserve has its floor here while it waits.
  pub readonly emergency: Waiter? = none,
}
  claim @ordinary_costs == @ordinary.sum(waiter => waiter.cost)
  claim every seat, waiter in @ordinary { @seats.get(waiter.task) == seat }

pub fn Waiters.new() -> Waiters { Waiters {} }

// Reserves and tasks are each numbered from 0, in the order that they were added.
pub fn Waiters.add_reserve(edit self) { @floors.add_owner() }

pub fn Waiters.add_task(edit self) { @seats.push(0) }

pub fn Waiters.is_empty(self) -> Bool { @ordinary.is_empty() and @emergency is none }

// Adds an ordinary task, which draws on this reserve.
pub fn Waiters.add(edit self, waiter: Waiter, reserve: Size, floor: Energy) {
  proved require every other in @ordinary { other.task != waiter.task }

  @seats[waiter.task] = @ordinary.size
  @ordinary.push(waiter)
  @ordinary_costs += waiter.cost
  @set_floor(reserve, floor)
}

// Removes an ordinary task. The last one takes its seat.
pub fn Waiters.remove(edit self, task: Size, reserve: Size) {
  seat = @seats[task]
  @ordinary_costs -= @ordinary.swap_remove(seat).cost
  if @ordinary.get(seat) is some(moved) { @seats[moved.task] = seat }
  @set_floor(reserve, 0)
}

// It's for a reserve that waits.
pub fn Waiters.set_floor(edit self, reserve: Size, floor: Energy) {
  @floors.set(reserve, Amount(floor))
}

pub fn Waiters.set_emergency(edit self, waiter: Waiter?) { @emergency = waiter }

// Claims are written in terms of these definitions, which are never compiled.

pub spec fn Waiters.task_count(self) -> Int { @seats.size }

// The cost of the message that a task waits to send, or none if it isn't waiting.
pub spec fn Waiters.cost_of(self, task: Int) -> Int? {
  if @emergency is some(waiter) and waiter.task == task { return waiter.cost }
  seat = try @seats.get(task)
  if @ordinary.get(seat) is some(waiter) and waiter.task == task { waiter.cost } else { none }
}

pub spec fn Waiters.message_costs(self) -> Int {
  @ordinary.sum(waiter => waiter.cost) + (@emergency?.cost else 0)
}
