fn Ledger.add_fed(edit self, rate: Power) -> Size {
  id = @add_reserve()
  @set_rate(id, rate)
  id
}

test "a reserve fills at its rate, from when the rate was set" {
  var ledger = Ledger.new(1000, 1000)
  ledger.pass(5)
  id = ledger.add_fed(3)
  ledger.pass(10)
  ledger.set_rate(id, 1)
  ledger.withdraw(id, 4)
  ledger.pass(2)
  expect ledger.level(id) == 28 and ledger.battery == 968
}

test "all taps pause together when the battery can't feed them all" {
  var ledger = Ledger.new(25, 1000)
  slow = ledger.add_fed(1)
  fast = ledger.add_fed(9)
  ledger.pass(50)
  expect ledger.level(slow) == 2 and ledger.level(fast) == 18 and ledger.battery == 5

  ledger.set_rate(fast, 0)
  ledger.pass(50)
  expect ledger.level(slow) == 7 and ledger.level(fast) == 18 and ledger.battery == 0
}

test "passing time doesn't touch a reserve" {
  var ledger = Ledger.new(1000, 1000)
  _ = ledger.add_fed(3)
  before = copy ledger.reserves
  ledger.pass(100)
  expect ledger.reserves == before
}

test "unused energy drains back at the end of the period after it left the battery" {
  var ledger = Ledger.new(1000, 10)
  id = ledger.add_fed(2)
  ledger.pass(10)
  ledger.set_rate(id, 0)
  ledger.pass(9)
  expect ledger.level(id) == 20 and ledger.battery == 980
  ledger.pass(1)
  expect ledger.level(id) == 0 and ledger.battery == 1000
}

test "the oldest energy is used first" {
  var ledger = Ledger.new(1000, 10)
  id = ledger.add_fed(2)
  ledger.pass(10)
  ledger.pass(5)
  ledger.withdraw(id, 15)
  ledger.pass(5)
  expect ledger.level(id) == 20 and ledger.battery == 965
}

test "a reserve that's left alone holds the same as one that's settled all the time" {
  var ledger = Ledger.new(each(0, 7, 30, 50, 1000), 4)
  left_alone = ledger.add_fed(3)
  watched = ledger.add_fed(3)
  for _ in 0..30 {
    ledger.pass(1)
    ledger.withdraw(watched, 0)
    expect ledger.level(left_alone) == ledger.level(watched) and ledger.level(watched) < 2 * 4 * 3
  }
}

// Its one reserve has 60 that has expired, and 20 that's stale.
fn ledger_with_savings() -> Ledger {
  var ledger = Ledger.new(1000, 10)
  ledger.start_saving(ledger.add_fed(2))
  for _ in 0..4 { ledger.pass(10) }
  ledger
}

test "a reserve that's saving keeps its expired energy until it stops" {
  var ledger = ledger_with_savings()
  expect ledger.level(0) == 80 and ledger.battery == 920
  ledger.stop_saving(0)
  expect ledger.level(0) == 20 and ledger.battery == 980

  // What's left is as old as it was, so it expires on time.
  ledger.set_rate(0, 0)
  ledger.pass(10)
  expect ledger.level(0) == 0 and ledger.battery == 1000
}

test "a withdrawal uses expired energy first, and returns what it doesn't use" {
  (amount, level, battery) = each((1, 20, 979), (60, 20, 920), (75, 5, 920))
  var ledger = ledger_with_savings()
  ledger.withdraw(0, amount)
  expect ledger.level(0) == level and ledger.battery == battery
}

test "a reserve that's cut off gives back all that it holds, and fills from empty once it's restored" {
  var ledger = ledger_with_savings()
  ledger.pass(5)
  ledger.cut_off(0)
  ledger.pass(5)
  expect ledger.is_cut_off(0) and ledger.level(0) == 0 and ledger.battery == 1000

  ledger.restore(0)
  ledger.pass(3)
  expect not ledger.is_cut_off(0) and ledger.level(0) == 6 and ledger.battery == 994
}

test "the net rate of a reserve that's cut off can be read and set, but doesn't pause the taps" {
  var ledger = Ledger.new(25, 1000)
  slow = ledger.add_fed(1)
  fast = ledger.add_fed(9)
  ledger.cut_off(fast)
  ledger.set_rate(fast, 100)
  ledger.pass(20)
  expect ledger.level(slow) == 20 and ledger.level(fast) == 0
  expect ledger.net_rate(fast) == 100 and ledger.total_net_rate() == 101

  ledger.restore(fast)
  ledger.pass(20)
  expect ledger.level(slow) == 20 and ledger.total_net_rate() == 101
}

test "the pool is what its reserves hold beyond what they keep" {
  var ledger = ledger_with_savings()
  other = ledger.add_fed(1)
  ledger.join_pool(0, 30)
  ledger.join_pool(other, 0)
  for _ in 0..3 { ledger.pass(10) }
  expect ledger.pool() == 50 + 60 + 30 and ledger.pool_rate() == 3
  expect ledger.leave_pool(0) == 110 and ledger.pool() == 30 and ledger.level(0) == 140
}

test "a gift is the giver's newest energy, and drains when it would have" {
  (amount, giver_level, receiver_level) = each((4, 6, 4), (10, 0, 10), (26, 0, 10))
  var ledger = Ledger.new(1000, 10)
  (giver, receiver) = (ledger.add_fed(2), ledger.add_reserve())
  ledger.pass(10)
  ledger.pass(5)
  ledger.set_rate(giver, 0)
  ledger.give(giver, receiver, amount)
  ledger.pass(4)
  expect ledger.level(giver) == 30 - amount and ledger.level(receiver) == amount
  ledger.pass(1)
  expect ledger.level(giver) == giver_level and ledger.level(receiver) == receiver_level
  expect ledger.battery == 990
}

test "a giver keeps its expired energy, and a gift all arrives whether or not the receiver is saving" {
  amount = each(1, 20)
  var ledger = ledger_with_savings()
  receiver = ledger.add_reserve()
  if each(false, true) { ledger.start_saving(receiver) }
  ledger.give(0, receiver, amount)
  expect ledger.level(0) == 80 - amount and ledger.givable(0) == 20 - amount
  expect ledger.level(receiver) == amount and ledger.battery == 920
}

test "a gift leaves the pool with its giver, and joins it with its receiver" {
  var ledger = ledger_with_savings()
  other = ledger.add_reserve()
  ledger.join_pool(0, 65)
  ledger.give(0, other, 15)
  expect ledger.pool() == 0

  ledger.leave_pool(0)
  ledger.join_pool(other, 0)
  ledger.give(0, other, 5)
  expect ledger.pool() == 15 + 5
}

test "skipping repeats gives what passing every period would, whenever it's tried" {
  for charge in 0..60 {
    for late_start in 0..8 {
      for saver_rate in 0..2 {
        var slow = Ledger.new(charge, 3)
        _ = slow.add_fed(1)
        for _ in 0..late_start { slow.pass(1) }
        _ = slow.add_fed(3)
        slow.start_saving(slow.add_fed(saver_rate))
        for _ in 0..20 {
          expect_skip_matches(slow, 14)
          slow.pass(1)
        }
      }
    }
  }
}

fn expect_skip_matches(start: Ledger, time: Millis) {
  var slow = copy start, fast = copy start
  fast.skip_repeats(time)
  while fast.now < start.now + time { fast.pass(1) }
  for _ in 0..time { slow.pass(1) }
  expect fast.battery == slow.battery and fast.left_in_period == slow.left_in_period
  for id in 0..start.reserves.size { expect fast.level(id) == slow.level(id) }
}

test "skipping repeats allows for a gift that has yet to drain" {
  var ledger = Ledger.new(each(4..60), 3)
  (giver, receiver) = (ledger.add_fed(2), ledger.add_reserve())
  for _ in 0..each(12..18) { ledger.pass(1) }
  ledger.give(giver, receiver, ledger.level(giver))
  for _ in 0..15 {
    expect_skip_matches(ledger, 14)
    ledger.pass(1)
  }
}

test "skipping repeats allows for a hoard from an earlier, faster rate" {
  var ledger = Ledger.new(each(0..60), 3)
  id = ledger.add_fed(20)
  ledger.pass(1)
  ledger.set_rate(id, each(1..4))
  for _ in 0..15 {
    expect_skip_matches(ledger, 14)
    ledger.pass(1)
  }
}
