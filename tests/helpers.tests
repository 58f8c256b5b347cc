import reserves { Energy, Handheld, Kernel, Period, Power, ReserveId }

// A kernel with 500 in its emergency reserve, and the given amount in its battery.
pub fn small_kernel(battery: Energy = 10_000, drain_period: Period = 1000) -> Kernel {
  Kernel.new(Handheld { charge: battery + 500, emergency: 500, drain_period })
}

pub fn fed_reserve(edit kernel: Kernel, rate: Power) -> ReserveId {
  id = kernel.add_reserve()
  _ = kernel.add_tap(:battery, id, rate)
  id
}
