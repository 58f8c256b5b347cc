type Owner = Int where 0 <= it < 20
type Amount = u64 where it < 10

test "prices behave like a plain list" (starts: [Amount; 20], changes: List<(Owner, Amount)>) {
  var prices = Prices.new(), model = List<Price>()
  for owner, price in starts {
    prices.add_owner()
    prices.set(owner, price)
    model.push(price)
  }

  // At the end, each price goes back to 0.
  for (owner, price) in changes + List.filled_by<(Owner, Amount)>(20, at => (at, 0)) {
    prices.set(owner, price)
    model[owner] = price
    expect prices.highest() == model.max()
    for limit in 0..10 {
      expect prices.above(limit) == List.filled_by(20, at => at).filter(at => model[at] > limit)
    }
  }
}
