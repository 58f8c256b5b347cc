// Keeps track of the energy that ordinary tasks may use: the battery, and the reserves that it
// feeds.
//
// All taps run and pause together, so one clock says how long they have run. Letting time pass only
// moves that clock and the battery. A reserve's level is worked out from the clock when it's
// needed.
import ./units { Energy, Millis, Power }

// The energy is as of when the reserve was last settled, at the flow clock's reading `mark`.
type Reserve { rate: Power = 0, energy: Energy = 0, mark: Millis }

pub type Ledger {
  pub readonly battery: Energy,
  pub readonly now: Millis = 0,
  // How long the taps have run. It falls behind `now` while the battery can't feed them.
  pub readonly flowed: Millis = 0,
  pub readonly total_rate: Power = 0,
  reserves: List<Reserve> = [],
}

fn Reserve.settled(self, flowed: Millis) -> Reserve {
  Reserve { ..self, energy: @energy + @rate * (flowed - @mark), mark: flowed }
}

pub fn Ledger.new(charge: Energy) -> Ledger { Ledger { battery: charge } }

// Adds an empty reserve. Reserves are numbered from 0, in the order that they were added.
pub fn Ledger.add_reserve(edit self) -> Size {
  @reserves.push(Reserve { mark: @flowed })
  @reserves.size - 1
}

pub fn Ledger.level(self, id: Size) -> Energy { @reserves[id].settled(@flowed).energy }

// The power that flows into a reserve, less what flows out of it.
pub fn Ledger.rate(self, id: Size) -> Power { @reserves[id].rate }

pub fn Ledger.set_rate(edit self, id: Size, rate: Power) {
  reserve = @reserves[id].settled(@flowed)
  @total_rate += rate - reserve.rate
  @reserves[id] = Reserve { ..reserve, rate }
}

pub fn Ledger.withdraw(edit self, id: Size, amount: Energy) {
  reserve = @reserves[id].settled(@flowed)
  @reserves[id] = Reserve { ..reserve, energy: reserve.energy - amount }
}

// Lets time pass. The taps run for as many of those milliseconds as the battery can feed them all.
pub fn Ledger.pass(edit self, time: Millis) {
  running = if @total_rate == 0 { time } else { min(time, @battery / @total_rate) }
  @battery -= @total_rate * running
  @flowed += running
  @now += time
}
