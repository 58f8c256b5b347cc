// When or how often a caller looks makes no difference.
import random { Rng }
import reserves { Event, Handheld, Kernel, Radio }
import ./helpers { compute }
import ./world { Call, Outcome, World, expect_same, random_world }

// Stops after each of these times. Setting a tap to the rate that it has makes the kernel settle
// its reserve, so nothing here is left to be worked out later, or done in bulk across a stop.
fn wait_restlessly(edit watched: World, times: [Int]) -> Outcome {
  var events = List<(Int, Event)>()
  for time in times {
    for at, tap in copy watched.taps { events += watched.apply(:set_rate(at, tap.rate)).events }
    events += watched.apply(:wait(time)).events
  }

  Outcome { events }
}

test "a kernel that's left alone ends up as one that's settled in every millisecond" (seed: u32) {
  var rng = random.new(seed)
  var alone = random_world(edit rng, has_floors: each(false, true), has_gifts: each(false, true))
  var watched = copy alone
  for _ in 0..80 {
    call = alone.random_call(edit rng, longest_wait: 200)
    seen = if call is :wait(time) {
      wait_restlessly(edit watched, List.filled(time, 1))
    } else {
      watched.apply(call)
    }

    expect alone.apply(call) == seen
    expect_same(alone, watched)
  }
}

// A number up to the limit. Each count of digits is as likely as another, and so are the limit's
// neighbors.
fn any_size(edit rng: Rng, limit: Int = Int.max_value()) -> Int {
  part = limit >> rng.below(63)
  if rng.below(4) == 0 { limit - part } else { part - rng.below(part / 2 + 1) }
}

fn vast_world(edit rng: Rng, has_floors: Bool, has_gifts: Bool) -> World {
  charge = Int.max_value() - any_size(edit rng)
  radio = Radio { startup_cost: any_size(edit rng), awake_for: any_size(edit rng) }
  drain_period = max(any_size(edit rng), 1)
  handheld = Handheld { charge, emergency: any_size(edit rng, charge), radio, drain_period }
  var vast = World { handheld, kernel: Kernel.new(handheld), has_floors, has_gifts }

  // Some of them begin near the end of time.
  vast.kernel.run_until(any_size(edit rng))
  for _ in 0..3 {
    id = vast.kernel.add_reserve()
    vast.reserves.push(id)
    vast.add_tap(:battery, id, 0)
    for _ in 0..2 { vast.add_task(id) }
  }

  vast.add_task(none)
  vast
}

// The kernel takes a step for each drain period, and for each turn of tasks that compete. So a wait
// lasts 20 periods at most, and only one task is given long jobs.
fn vast_call(edit rng: Rng, vast: World, tireless: Int) -> Call {
  if vast.has_floors and rng.below(8) == 0 {
    limit = [vast.kernel.ordinary_energy(), Int.max_value()][rng.below(2)]
    return :set_floor(vast.reserves[rng.below(vast.reserves.size)], any_size(edit rng, limit))
  }

  if vast.has_gifts and rng.below(5) == 0 {
    (from, to) = vast.two_reserves(edit rng)
    limit = [vast.kernel.level(from), vast.kernel.givable(from)][rng.below(2)]
    return :give(from, to, any_size(edit rng, limit))
  }

  at = [tireless, rng.below(vast.tasks.size)][rng.below(2)]
  task = vast.tasks[at].id
  periods = vast.handheld.drain_period.checked_mul(20) else Int.max_value()
  match rng.below(8) {
    0 => :set_rate(rng.below(vast.taps.size), any_size(edit rng, Int.max_value() / 3))
    1 | 2 | 3 if vast.kernel.job(task) is not none => :cancel(task)
    1 => :submit(task, :send(any_size(edit rng)))
    2 | 3 => {
      time = if at == tireless { any_size(edit rng) } else { rng.below(5) }
      :submit(task, compute(any_size(edit rng), time))
    }
    else => :wait(any_size(edit rng, min(periods, Int.max_value() - vast.kernel.now())))
  }
}

test "a stop during a wait makes no difference, with times and amounts up to the largest Int" (
  seed: u32,
) {
  var rng = random.new(seed)
  (has_floors, has_gifts) = (each(false, true), each(false, true))
  for _ in 0..20 {
    var alone = vast_world(edit rng, has_floors, has_gifts)
    var watched = copy alone
    tireless = rng.below(alone.tasks.size)
    for _ in 0..80 {
      call = vast_call(edit rng, alone, tireless)
      seen = if call is :wait(time) {
        stop = any_size(edit rng, time)
        wait_restlessly(edit watched, [stop, time - stop])
      } else {
        watched.apply(call)
      }

      expect alone.apply(call) == seen
      expect_same(alone, watched)
    }
  }
}
