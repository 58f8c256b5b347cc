type Item = Int where 0 <= it < 6
type Step = toggle(Item) | rotate(Item)

test "queues behave like lists" (steps: List<Step>) {
  var queues = Queues.new(), model: List<List<Int>> = [[], []]
  for _ in 0..2 { queues.add_queue() }
  for _ in 0..6 { queues.add_item() }
  for step in steps {
    match step {
      :toggle(item) => if model[item % 2].find(item) is some(at) {
        queues.remove(item % 2, item)
        _ = model[item % 2].remove(at)
      } else {
        queues.push(item % 2, item)
        model[item % 2].push(item)
      }
      :rotate(item) => if not model[item % 2].is_empty() {
        queues.rotate(item % 2)
        first = model[item % 2].remove(0)
        model[item % 2].push(first)
      }
    }

    for item in 0..6 {
      expect queues.is_queued(item) == model[item % 2].has(item)
      expect queues.is_alone(item) == (model[item % 2] == [item])
    }
  }

  for queue, items in model {
    for item in items {
      expect queues.first(queue) == item
      queues.remove(queue, item)
    }

    expect queues.first(queue) is none
  }
}
