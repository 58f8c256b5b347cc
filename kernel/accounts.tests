test "each task spends from its own account" {
  var accounts = Accounts.new(100, 30, 1000)
  id = accounts.add_reserve()
  ordinary = accounts.add_task(:reserve(id))
  urgent = accounts.add_task(:emergency)
  accounts.set_rate(id, 10)
  accounts.pass(500)
  expect accounts.level(:reserve(id)) == 70

  accounts.spend(ordinary, 69)
  expect accounts.level(:reserve(id)) == 1 and accounts.emergency == 30
  accounts.spend(urgent, 12)
  expect accounts.level(:reserve(id)) == 1 and accounts.emergency == 18
  expect accounts.bills.map(bill => bill.spent) == [69, 12] and accounts.spent == 81
}

test "the emergency reserve doesn't drain" {
  var accounts = Accounts.new(100, 30, 1)
  for _ in 0..5 { accounts.pass(1) }
  expect accounts.emergency == 30 and accounts.ledger.battery == 70
}
