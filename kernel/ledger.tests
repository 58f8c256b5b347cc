fn Ledger.add_fed(edit self, rate: Power) -> Size {
  id = @add_reserve()
  @set_rate(id, rate)
  id
}

test "a reserve fills at its rate, from when the rate was set" {
  var ledger = Ledger.new(1000)
  ledger.pass(5)
  id = ledger.add_fed(3)
  ledger.pass(10)
  ledger.set_rate(id, 1)
  ledger.withdraw(id, 4)
  ledger.pass(2)
  expect ledger.level(id) == 28 and ledger.battery == 968
}

test "all taps pause together when the battery can't feed them all" {
  var ledger = Ledger.new(25)
  slow = ledger.add_fed(1)
  fast = ledger.add_fed(9)
  ledger.pass(50)
  expect ledger.level(slow) == 2 and ledger.level(fast) == 18 and ledger.battery == 5

  ledger.set_rate(fast, 0)
  ledger.pass(50)
  expect ledger.level(slow) == 7 and ledger.level(fast) == 18 and ledger.battery == 0
}

test "passing time doesn't touch a reserve" {
  var ledger = Ledger.new(1000)
  _ = ledger.add_fed(3)
  before = copy ledger.reserves
  ledger.pass(100)
  expect ledger.reserves == before
}
