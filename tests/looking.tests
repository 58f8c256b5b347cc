// When or how often a caller looks makes no difference.
import random
import reserves { Event }
import ./world { World, random_world }

// Stops in every millisecond. Setting a tap to the rate that it has makes the kernel settle its
// reserve, so nothing here is left to be worked out later, or done in bulk.
fn wait_restlessly(edit watched: World, time: Int) -> List<(Int, Event)> {
  var events = List<(Int, Event)>()
  for _ in 0..time {
    for at, tap in copy watched.taps { events += watched.apply(:set_rate(at, tap.rate)) }
    events += watched.apply(:wait(1))
  }

  events
}

test "a kernel that's left alone ends up as one that's settled in every millisecond" (seed: u32) {
  var rng = random.new(seed)
  var alone = random_world(edit rng)
  var watched = copy alone
  for _ in 0..80 {
    call = alone.random_call(edit rng, longest_wait: 200)
    seen = if call is :wait(time) {
      wait_restlessly(edit watched, time)
    } else {
      watched.apply(call)
    }

    expect alone.apply(call) == seen

    (left, right) = (alone.kernel, watched.kernel)
    expect left.now() == right.now() and left.is_radio_awake() == right.is_radio_awake()
    expect left.battery() == right.battery() and left.emergency() == right.emergency()
    expect left.pooled() == right.pooled()
    for id in alone.reserves { expect left.level(id) == right.level(id) }
    for task in alone.tasks {
      expect left.spent_by(task.id) == right.spent_by(task.id)
      expect left.job(task.id) == right.job(task.id)
    }
  }
}
