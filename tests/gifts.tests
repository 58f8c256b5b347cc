// What a gift does, on a handheld of a realistic size. Its ordinary energy is 35,940 J.
import reserves { Kernel, hour, joule, millijoule, milliwatt, minute, second }
import ./helpers { App, compute, timeline, two_apps, watt }

// The first has saved 360 J for its message, of which 300 J has expired.
fn after_an_hour_of_saving() -> (Kernel, App, App) {
  var (kernel, a, b) = two_apps()
  kernel.submit(a.task, :send(1000 * joule))
  expect kernel.run_until(hour) == [] and kernel.level(a.reserve) == 360 * joule
  (kernel, a, b)
}

// What a gift moves, and when it's refused.

test "a gift moves energy at once, and spends nothing" {
  var (kernel, a, b) = two_apps()
  kernel.run_until(100 * second)
  kernel.give(a.reserve, b.reserve, 4 * joule)
  expect kernel.level(a.reserve) == 6 * joule and kernel.level(b.reserve) == 4 * joule
  expect kernel.battery() == 35_930 * joule and kernel.spent() == 0 and kernel.now() == 100 * second
  expect kernel.run_until(200 * second) == []
  expect kernel.level(a.reserve) == 16 * joule and kernel.level(b.reserve) == 4 * joule
  expect kernel.net_rate(a.reserve) == 100 * milliwatt and kernel.net_rate(b.reserve) == 0
}

test "a gift is refused if it's to the same reserve, or else if it's more than the giver holds" {
  var (kernel, a, b) = two_apps()
  kernel.run_until(100 * second)
  expect kernel.give(a.reserve, b.reserve, 10 * joule + 1) fails :more_than_held
  for amount in [0, joule, 11 * joule] {
    expect kernel.give(a.reserve, a.reserve, amount) fails :same_reserve
  }

  kernel.give(a.reserve, b.reserve, 0)
  expect kernel.level(a.reserve) == 10 * joule and kernel.level(b.reserve) == 0
  kernel.give(a.reserve, b.reserve, 10 * joule)
  expect kernel.level(a.reserve) == 0 and kernel.level(b.reserve) == 10 * joule
}

test "a gift that would take expired energy is refused, and all the rest arrives" {
  var (kernel, a, b) = after_an_hour_of_saving()
  expect kernel.givable(a.reserve) == 60 * joule
  for amount in [100 * joule, 60 * joule + 1] {
    expect kernel.give(a.reserve, b.reserve, amount) fails :takes_expired
  }

  expect kernel.give(a.reserve, b.reserve, 361 * joule) fails :more_than_held
  kernel.give(a.reserve, b.reserve, 60 * joule)
  expect kernel.level(a.reserve) == 300 * joule and kernel.level(b.reserve) == 60 * joule
  expect kernel.givable(a.reserve) == 0 and kernel.battery() == 35_580 * joule
  kernel.run_until(4_199_999)
  expect kernel.level(b.reserve) == 60 * joule
  kernel.run_until(4_200_000)
  expect kernel.level(b.reserve) == 0
}

test "a gift to a reserve that's cut off is refused until it's restored" {
  var (kernel, a, b) = two_apps()
  kernel.set_floor(b.reserve, 36_000 * joule)
  expect kernel.run_until(100 * second) == [:cut_off(b.reserve)]
  expect kernel.give(a.reserve, b.reserve, 4 * joule) fails :receiver_cut_off
  expect kernel.give(a.reserve, b.reserve, 11 * joule) fails :more_than_held
  expect kernel.give(b.reserve, a.reserve, 1) fails :more_than_held
  kernel.give(a.reserve, b.reserve, 0)
  expect kernel.level(a.reserve) == 10 * joule and kernel.level(b.reserve) == 0
  expect kernel.battery() == 35_930 * joule and kernel.run_until(100 * second) == []

  kernel.set_floor(b.reserve, 0)
  kernel.give(a.reserve, b.reserve, 4 * joule)
  expect kernel.level(a.reserve) == 6 * joule and kernel.level(b.reserve) == 4 * joule
}

test "taking expired energy is reported before a receiver that's cut off" {
  var (kernel, a, b) = after_an_hour_of_saving()
  kernel.set_floor(b.reserve, 36_000 * joule)
  expect kernel.give(a.reserve, b.reserve, 60 * joule + 1) fails :takes_expired
  expect kernel.give(a.reserve, b.reserve, 60 * joule) fails :receiver_cut_off
}

// The receiver's compute jobs.

test "a compute job that was short goes as far as each gift takes it" {
  var (kernel, a, b) = two_apps()
  kernel.submit(b.task, compute(watt, 3 * second))
  kernel.run_until(100 * second)
  kernel.give(a.reserve, b.reserve, 2 * joule)
  expect kernel.run_until(102_000) == []
  expect kernel.spent_by(b.task) == 2 * joule and kernel.job(b.task) == compute(watt, second)
  expect kernel.run_until(200 * second) == []
  kernel.give(a.reserve, b.reserve, joule)
  expect timeline(edit kernel, hour) == [(201_000, :finished(b.task))]
}

test "a gift from a reserve that has long been saving gets a compute job done" {
  var (kernel, a, b) = after_an_hour_of_saving()
  kernel.submit(b.task, compute(watt, 3 * second))
  kernel.give(a.reserve, b.reserve, 3 * joule)
  expect timeline(edit kernel, 24 * hour) == [
    (3_603_000, :finished(b.task)),
    (10_120_000, :radio_started),
    (10_120_000, :finished(a.task)),
  ]
  expect kernel.spent_by(b.task) == 3 * joule
}

// The receiver's messages.

test "a gift counts toward the radio's startup" {
  (gift, sent_at) = each((8 * joule, 200_000), (7 * joule, 300_000))
  var (kernel, a, b) = two_apps(10 * milliwatt)
  kernel.submit(b.task, :send(joule))
  expect kernel.run_until(200 * second) == [] and kernel.pooled() == joule
  kernel.give(a.reserve, b.reserve, gift)
  expect kernel.pooled() == joule + gift and kernel.level(a.reserve) == 20 * joule - gift
  expect timeline(edit kernel, sent_at) == [(sent_at, :radio_started), (sent_at, :finished(b.task))]
  expect kernel.spent_by(b.task) == 10 * joule and kernel.spent_by(a.task) == 0
  expect kernel.level(a.reserve) == sent_at * 100 * milliwatt - gift
}

test "a gift sends a message that was short at once, if the radio is awake" {
  var (kernel, a, b) = two_apps()
  kernel.run_until(100 * second)
  urgent = kernel.add_emergency_task()
  kernel.submit(urgent, :send(joule))
  expect kernel.run_until(100 * second) == [:radio_started, :finished(urgent)]
  kernel.submit(b.task, :send(joule))
  expect kernel.run_until(110 * second) == []
  kernel.give(a.reserve, b.reserve, joule)
  expect timeline(edit kernel, hour) == [(110_000, :finished(b.task))]
  expect kernel.spent_by(b.task) == joule and kernel.spent_by(a.task) == 0
}

test "a gift from a reserve that has long been saving sends all the messages that it covers" {
  var (kernel, a, b) = after_an_hour_of_saving()
  behind = kernel.add_task(b.reserve)
  for task in [b.task, behind] { kernel.submit(task, :send(joule)) }
  kernel.give(a.reserve, b.reserve, 11 * joule)
  expect kernel.run_until(hour) == [:radio_started, :finished(b.task), :finished(behind)]
  expect kernel.spent_by(b.task) == 10 * joule and kernel.spent_by(behind) == joule
  expect kernel.level(a.reserve) == 349 * joule
}

test "a gift between two waiting reserves changes who pays for the start, and not when it comes" {
  var (kernel, a, b) = two_apps(100 * milliwatt)
  for app in [a, b] { kernel.submit(app.task, :send(joule)) }
  expect kernel.run_until(30_000) == [] and kernel.pooled() == 4 * joule
  kernel.give(a.reserve, b.reserve, 2 * joule)
  expect kernel.pooled() == 4 * joule
  expect timeline(edit kernel, hour)
    == [(55_000, :radio_started), (55_000, :finished(a.task)), (55_000, :finished(b.task))]
  expect kernel.spent_by(a.task) == 3500 * millijoule
  expect kernel.spent_by(b.task) == 7500 * millijoule
}

// The giver's job.

test "the giver's job carries on with what's left" {
  var (kernel, a, b) = two_apps()
  kernel.submit(a.task, :send(20 * joule))
  var kept = copy kernel
  expect timeline(edit kept, hour) == [(290_000, :radio_started), (290_000, :finished(a.task))]

  kernel.run_until(100 * second)
  kernel.give(a.reserve, b.reserve, 10 * joule)
  expect timeline(edit kernel, 390_000) == [(390_000, :radio_started), (390_000, :finished(a.task))]
  expect kernel.spent_by(a.task) == 29 * joule and kernel.level(b.reserve) == 10 * joule
}

test "a giver that waits for the radio offers what's left, or saves for its message again" {
  (gift, pooled) =
    each((joule, 3 * joule), (4 * joule, 0), (4 * joule + 100_000, 0), (5 * joule, 0))
  var (kernel, a, b) = two_apps()
  kernel.submit(a.task, :send(joule))
  kernel.run_until(50 * second)
  kernel.give(a.reserve, b.reserve, gift)
  expect kernel.pooled() == pooled
  sent_at = 100 * second + gift / (100 * milliwatt)
  expect timeline(edit kernel, hour) == [(sent_at, :radio_started), (sent_at, :finished(a.task))]
}

test "a giver keeps its turn for the processor only if it can still pay for it" {
  (left, first_turns) = each((millijoule, 1), (millijoule - 1, 0))
  var (kernel, a, b) = two_apps(100 * milliwatt)
  kernel.run_until(second)
  for app in [a, b] { kernel.submit(app.task, compute(watt, 2)) }
  kernel.give(a.reserve, b.reserve, kernel.level(a.reserve) - left)
  kernel.run_until(second + 1)
  expect kernel.spent_by(a.task) == first_turns * millijoule and kernel.spent() == millijoule
  expect kernel.run_until(hour) == [:finished(b.task), :finished(a.task)]
}

// The drain, and hoarding.

test "a gift drains back if it's unused" {
  var (kernel, a, b) = two_apps()
  kernel.run_until(100 * second)
  kernel.give(a.reserve, b.reserve, 4 * joule)
  kernel.run_until(1_199_999)
  expect kernel.level(b.reserve) == 4 * joule
  kernel.run_until(1_200_000)
  expect kernel.level(b.reserve) == 0 and kernel.level(a.reserve) == 60 * joule
  expect kernel.battery() == 35_880 * joule
}

test "a gift is the giver's newest energy, and each part of it drains when it would have" {
  var (kernel, a, b) = two_apps()
  kernel.run_until(1_199_000)
  expect kernel.givable(a.reserve) == 119_900 * millijoule
  kernel.give(a.reserve, b.reserve, 100 * joule)
  kernel.run_until(1_199_999)
  expect kernel.level(b.reserve) == 100 * joule
  kernel.run_until(1_200_000)
  expect kernel.level(b.reserve) == 59_900 * millijoule
  expect kernel.level(a.reserve) == 100 * millijoule
  kernel.run_until(1_800_000)
  expect kernel.level(b.reserve) == 0
}

test "a gift just before a drain gets a job done that runs on past it" {
  var (kernel, a, b) = two_apps()
  kernel.run_until(1_199_000)
  kernel.submit(b.task, compute(watt, 3 * second))
  kernel.give(a.reserve, b.reserve, 3 * joule)
  expect kernel.next_event(24 * hour) == :finished(b.task) and kernel.now() == 1_202_000
  expect kernel.level(a.reserve) == 57_200 * millijoule
}

test "a gift doesn't restart the drain, so it can run out under a job that goes on past then" {
  var (kernel, a, b) = two_apps()
  kernel.run_until(599_000)
  kernel.give(a.reserve, b.reserve, 3 * joule)
  kernel.run_until(1_199_000)
  kernel.submit(b.task, compute(watt, 3 * second))
  expect kernel.run_until(24 * hour) == [] and kernel.level(b.reserve) == 0
  expect kernel.spent_by(b.task) == 1001 * millijoule
}

test "two reserves can't hoard by passing their savings back and forth" {
  var (kernel, a, b) = two_apps()
  for minutes in 1..=120 {
    kernel.run_until(minutes * minute)
    kernel.give(a.reserve, b.reserve, kernel.level(a.reserve))
    kernel.give(b.reserve, a.reserve, kernel.level(b.reserve))
    expect kernel.level(a.reserve) == min(minutes, 10 + minutes % 10) * 6 * joule
  }
}

test "a job that's never meant to finish can't save up for another reserve" {
  var (kernel, a, b) = two_apps()
  kernel.submit(a.task, :send(30_000 * joule))
  kernel.run_until(72 * hour)
  expect kernel.level(a.reserve) == 25_920 * joule and kernel.givable(a.reserve) == 60 * joule
  kernel.submit(b.task, :send(25_000 * joule))
  expect kernel.give(a.reserve, b.reserve, 25_009 * joule) fails :takes_expired
  kernel.cancel(a.task)
  expect kernel.run_until(72 * hour) == []
  expect kernel.level(a.reserve) == 60 * joule and kernel.battery() == 35_880 * joule
  expect kernel.spent() == 0 and kernel.job(b.task) == :send(25_000 * joule)
}

// Cut-offs that follow a gift.

test "a gift goes to the battery if its receiver is then cut off" {
  var (kernel, a, b) = two_apps()
  kernel.run_until(100_000)
  kernel.give(a.reserve, b.reserve, 4 * joule)
  kernel.set_floor(b.reserve, 36_000 * joule)
  expect kernel.run_until(100_000) == [:cut_off(b.reserve)]
  expect kernel.level(a.reserve) == 6 * joule and kernel.level(b.reserve) == 0
  expect kernel.battery() == 35_934 * joule

  kernel.set_floor(b.reserve, 0)
  expect kernel.run_until(100_000) == []
  expect kernel.level(a.reserve) == 6 * joule and kernel.level(b.reserve) == 0
  expect kernel.battery() == 35_934 * joule
}

test "the message that a gift pays for may leave too little for the giver's floor" {
  var (kernel, a, b) = two_apps()
  kernel.submit(kernel.add_emergency_task(), :send(0))
  kernel.run_until(15 * second)
  kernel.set_floor(a.reserve, 35_940 * joule)
  kernel.submit(b.task, :send(joule))
  kernel.give(a.reserve, b.reserve, joule)
  expect kernel.is_cut_off(a.reserve) and kernel.level(a.reserve) == 0
  expect kernel.run_until(15 * second) == [:finished(b.task), :cut_off(a.reserve)]
}
