type Owner = Int where 0 <= it < 20
type SmallAmount = u64 where it < 10

test "a ranking behaves like a plain list" (
  starts: [SmallAmount; 20],
  changes: List<(Owner, SmallAmount)>,
) {
  var ranking = Ranking.new(), model = List<Amount>()
  for owner, amount in starts {
    ranking.add_owner()
    ranking.set(owner, amount)
    model.push(amount)
  }

  // At the end, each amount goes back to 0.
  for (owner, amount) in changes + List.filled_by<(Owner, SmallAmount)>(20, at => (at, 0)) {
    ranking.set(owner, amount)
    model[owner] = amount
    expect ranking.highest() == model.max()
    for limit in 0..10 {
      expect ranking.above(limit) == List.filled_by(20, at => at).filter(at => model[at] > limit)
    }
  }
}
