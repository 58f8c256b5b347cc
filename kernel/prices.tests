type Owner = Int where 0 <= it < 20
type Price = Int where 0 <= it < 10

test "prices behave like a plain list" (starts: [Price; 20], changes: List<(Owner, Price)>) {
  var prices = Prices.new(), model = List<Int>()
  for owner, price in starts {
    prices.add_owner()
    prices.set(owner, price)
    model.push(price)
  }

  // At the end, each price goes back to 0.
  for (owner, price) in changes + List.filled_by<(Owner, Price)>(20, at => (at, 0)) {
    prices.set(owner, price)
    model[owner] = price
    expect prices.highest() == model.max()
    for limit in 0..10 {
      expect prices.above(limit) == List.filled_by(20, at => at).filter(at => model[at] > limit)
    }
  }
}
