// What a task can be asked to do.
import ./units { Energy, Millis, Power }

// Work for the processor, which draws `power` in each millisecond that it runs.
pub data Compute { power: Power, time: Millis }

// A message is sent all at once, for the given energy, and only while the radio is awake.
pub type Job = compute(Compute) | send(Energy)

// The energy that a job needs before it can go any further.
internal fn Job.next_payment(self) -> Energy {
  match self {
    :compute(work) => work.power
    :send(cost) => cost
  }
}

// The energy for all that's left of a job, which may be more than an Int can hold.
internal fn Job.cost_to_finish(self) -> i128 {
  match self {
    :compute(work) => i128(work.power) * work.time
    :send(cost) => cost
  }
}
