// A price for each numbered owner, with the highest always at hand. An owner whose price is 0 is
// never visited.
//
// It's a binary heap, like Alarms. But it leaves ties in any order, so that the entries of many
// owners with the same price can come and go without moving the others.
import ./units { Energy }

const unset = -1

type Entry { price: Energy, owner: Size }

pub type Prices { heap: List<Entry> = [], positions: List<Int> = [] }

pub fn Prices.new() -> Prices { Prices {} }

// Owners are numbered from 0, in the order that they were added. Each starts with a price of 0.
pub fn Prices.add_owner(edit self) { @positions.push(unset) }

pub fn Prices.highest(self) -> Energy { @heap.first()?.price else 0 }

// The owners whose price is more than the limit, in the order that they were added.
pub fn Prices.above(self, limit: Energy) -> List<Size> {
  var owners = List<Size>(), pending: List<Int> = [0]
  while pending.pop() is some(at) {
    if @heap.get(at) is some(entry) and entry.price > limit {
      owners.push(entry.owner)
      pending.extend([2 * at + 1, 2 * at + 2])
    }
  }

  owners.sort()
  owners
}

pub fn Prices.set(edit self, owner: Size, price: Energy) {
  at = @positions[owner]
  if price > 0 {
    if at == unset { @heap.push(Entry { price: 0, owner }) }
    @fill(if at == unset { @heap.size - 1 } else { at }, Entry { price, owner })
  } else if at != unset {
    @positions[owner] = unset
    last = @heap.pop() else panic("a price that's set is in the heap")
    if at < @heap.size { @fill(at, last) }
  }
}

// Puts an entry in place of the one at a position, and then as far up or down as it belongs.
fn Prices.fill(edit self, from: Size, entry: Entry) {
  var hole = from
  while hole > 0 and entry.price > @heap[(hole - 1) / 2].price {
    @place(hole, @heap[(hole - 1) / 2])
    hole = (hole - 1) / 2
  }

  while 2 * hole + 1 < @heap.size {
    var child = 2 * hole + 1
    if child + 1 < @heap.size and @heap[child + 1].price > @heap[child].price { child += 1 }
    if @heap[child].price <= entry.price { break }
    @place(hole, @heap[child])
    hole = child
  }

  @place(hole, entry)
}

fn Prices.place(edit self, position: Size, entry: Entry) {
  @heap[position] = entry
  @positions[entry.owner] = position
}
