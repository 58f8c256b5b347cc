import ./helpers { fed_reserve, small_kernel }

test "taps can split, chain and join" {
  var kernel = small_kernel()
  app = fed_reserve(edit kernel, 10)
  plugin = fed_reserve(edit kernel, 1)
  helper = kernel.add_reserve()
  _ = kernel.add_tap(:reserve(app), plugin, 6)
  _ = kernel.add_tap(:reserve(plugin), helper, 2)
  kernel.run_until(100)
  expect [app, plugin, helper].map(id => kernel.level(id)) == [400, 500, 200]
  expect kernel.battery() == 8900
}

test "a new rate doesn't apply to the past" {
  var kernel = small_kernel()
  id = kernel.add_reserve()
  tap = kernel.add_tap(:battery, id, 1)
  kernel.run_until(100)
  kernel.set_rate(tap, 5)
  kernel.run_until(110)
  kernel.set_rate(tap, 0)
  kernel.run_until(900)
  expect kernel.level(id) == 150
}

test "a reserve can't pass on more power than it receives" {
  var kernel = small_kernel()
  app = kernel.add_reserve()
  plugin = kernel.add_reserve()
  inlet = kernel.add_tap(:battery, app, 10)
  outlet = kernel.add_tap(:reserve(app), plugin, 10)
  expect kernel.add_tap(:reserve(app), plugin, 1) fails :overdrawn(_)
  expect kernel.set_rate(outlet, 11) fails :overdrawn(_)
  expect kernel.set_rate(inlet, 9) fails :overdrawn(_)
  expect kernel.add_tap(:reserve(app), app, 0) fails :feeds_itself
  expect kernel.net_rate(app) == 0 and kernel.net_rate(plugin) == 10
}

test "a loop of taps makes no energy" {
  var kernel = small_kernel()
  a = kernel.add_reserve()
  b = kernel.add_reserve()
  inlet = kernel.add_tap(:battery, a, 10)
  _ = kernel.add_tap(:reserve(a), b, 10)
  _ = kernel.add_tap(:reserve(b), a, 10)
  kernel.set_rate(inlet, 0)
  kernel.run_until(100)
  expect kernel.level(a) == 0 and kernel.level(b) == 0 and kernel.battery() == 10_000
}

test "the largest charge and rate don't overflow" {
  most = Int.max_value()
  var kernel = small_kernel(most - 500)
  a = fed_reserve(edit kernel, most)
  b = kernel.add_reserve()
  expect kernel.add_tap(:battery, b, 1) fails :too_fast
  tap = kernel.add_tap(:reserve(a), b, most)
  kernel.set_rate(tap, 0)
  kernel.run_until(5000)
  expect kernel.level(a) == 0 and kernel.battery() == most - 500
}

test "a loop of taps can only be closed while it's fed" {
  var kernel = small_kernel()
  (a, b) = (kernel.add_reserve(), kernel.add_reserve())
  inlet = kernel.add_tap(:battery, a, 10)
  (there, back) = (kernel.add_tap(:reserve(a), b, 10), kernel.add_tap(:reserve(b), a, 10))
  kernel.set_rate(inlet, 0)
  expect kernel.set_rate(each(there, back), 0) fails :overdrawn(_)
  kernel.set_rate(inlet, 10)
  for tap in [back, there, inlet] { kernel.set_rate(tap, 0) }
  expect kernel.net_rate(a) == 0 and kernel.net_rate(b) == 0
}
