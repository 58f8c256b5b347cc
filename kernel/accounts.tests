const radio = Radio { startup_cost: 60, awake_for: 5 }

test "each task spends from its own account" {
  var accounts = Accounts.new(100, 30, 1000, radio)
  id = accounts.add_reserve()
  ordinary = accounts.add_task(:reserve(id))
  urgent = accounts.add_task(:emergency)
  accounts.set_rate(id, 10)
  accounts.pass(500)
  expect accounts.level(:reserve(id)) == 70

  accounts.spend(ordinary, 69)
  expect accounts.level(:reserve(id)) == 1 and accounts.emergency == 30
  accounts.spend(urgent, 12)
  expect accounts.level(:reserve(id)) == 1 and accounts.emergency == 18
  expect accounts.bills.map(bill => bill.spent) == [69, 12] and accounts.spent == 81
}

test "the emergency reserve doesn't drain" {
  var accounts = Accounts.new(100, 30, 1, radio)
  for _ in 0..5 { accounts.pass(1) }
  expect accounts.emergency == 30 and accounts.ledger.battery == 70
}

// Adds a task whose reserve holds `level`, and has it wait to send a message.
fn Accounts.add_waiter(edit self, level: Energy, cost: Energy) -> Size {
  id = @add_reserve()
  @set_rate(id, level)
  @pass(1)
  @set_rate(id, 0)
  task = @add_task(:reserve(id))
  @start_waiting(task, cost)
  task
}

test "the startup is shared in proportion to what each task can spare" {
  var accounts = Accounts.new(1000, 0, 1000, radio)
  _ = accounts.add_waiter(35, 5)
  expect not accounts.can_start_radio()
  _ = accounts.add_waiter(91, 1)
  expect accounts.start_radio() == [0, 1] and accounts.is_radio_awake()
  expect accounts.bills.map(bill => bill.spent) == [5 + 15, 1 + 45]
}

test "shares that don't divide evenly still add up to the startup cost" {
  var accounts = Accounts.new(1000, 0, 1000, radio)
  level = each(9..40)
  for _ in 0..7 { _ = accounts.add_waiter(level, 0) }
  _ = accounts.start_radio()
  expect accounts.spent == 60 and accounts.bills.all(bill => bill.spent is 8 | 9)
}

test "the emergency reserve only pays what the ordinary tasks can't" {
  (level, left) = each((0, 36), (45, 81), (60, 96), (200, 96))
  var accounts = Accounts.new(1000, 100, 1000, radio)
  accounts.start_waiting(accounts.add_task(:emergency), 4)
  _ = accounts.add_waiter(level + 10, 10)
  _ = accounts.start_radio()
  expect accounts.emergency == left and accounts.spent == 74
}

test "a task that stops waiting takes its offer with it" {
  var accounts = Accounts.new(1000, 0, 1000, radio)
  for level in [10, 20, 40] { _ = accounts.add_waiter(level, 0) }
  accounts.stop_waiting(0)
  accounts.stop_waiting(2)
  expect accounts.pooled() == 20 and accounts.waiters.ordinary == [Waiter { task: 1, cost: 0 }]
}
