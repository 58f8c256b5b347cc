type Owner = Int where 0 <= it < 20
type Time = Int where 0 <= it < 10
type Step = set(Owner, Time) | clear(Owner) | take_due(Time)

// The model is a list of (due, owner) pairs.
fn expect_same_taken(edit alarms: Alarms, edit model: List<(Int, Int)>, now: Time) {
  model.sort()
  expect alarms.earliest() == model.first().map(((due, _)) => due)
  if model.first() is some((due, owner)) and due <= now {
    expect alarms.take_due(now) == owner
    _ = model.remove(0)
  } else {
    expect alarms.take_due(now) is none
  }
}

test "alarms behave like a sorted list" (starts: [Time; 20], steps: List<Step>) {
  var alarms = Alarms.new(), model = List<(Int, Int)>()
  for owner, due in starts {
    alarms.add_owner()
    alarms.set(owner, due)
    model.push((due, owner))
  }

  for step in steps {
    match step {
      :set(owner, due) => {
        alarms.set(owner, due)
        model.retain(((_, other)) => other != owner)
        model.push((due, owner))
      }
      :clear(owner) => {
        alarms.clear(owner)
        model.retain(((_, other)) => other != owner)
      }
      :take_due(now) => expect_same_taken(edit alarms, edit model, now)
    }
  }

  for _ in 0..=20 { expect_same_taken(edit alarms, edit model, 9) }
}
