// An amount for each numbered owner, with the highest always at hand. An owner whose amount is 0 is
// never visited.
//
// It's a binary heap, like Alarms. But it leaves ties in any order, so that the entries of many
// owners with the same amount can come and go without moving the others.

// It has room for the sum of two energies.
pub type Amount = u64

const unset = -1

type Entry { amount: Amount, owner: Size }

pub type Ranking { heap: List<Entry> = [], positions: List<Int> = [] }
  claim is_ordered(@heap) and is_indexed(@heap, @positions, hole: none, moving: none)

pub fn Ranking.new() -> Ranking { Ranking {} }

// Owners are numbered from 0, in the order that they were added. Each starts with an amount of 0.
pub fn Ranking.add_owner(edit self) {
  claim every owner: Int { @of(owner) == (old self).of(owner) }

  @positions.push(unset)
}

pub fn Ranking.highest(self) -> Amount {
  claim every owner: Int { @of(owner) <= result } by { first_is_highest(@heap) }

  @heap.first()?.amount else 0
}

// The owners whose amount is more than the limit, in the order that they were added.
pub fn Ranking.above(self, limit: Int) -> List<Size> {
  claim every owner in result { @of(owner) > limit }

  var owners = List<Size>(), pending: List<Int> = [0]
  while pending.pop() is some(at) {
    if @heap.get(at) is some(entry) and entry.amount > limit {
      owners.push(entry.owner)
      pending.extend([2 * at + 1, 2 * at + 2])
    }
  }

  owners.sort()
  owners
}

pub fn Ranking.set(edit self, owner: Size, amount: Amount) {
  claim @of(owner) == amount
  claim every other: Int { other == owner or @of(other) == (old self).of(other) }

  at = @positions[owner]
  if amount > 0 {
    if at == unset { @heap.push(Entry { amount: 0, owner }) }
    hole = if at == unset { @heap.size - 1 } else { at }
    fill(edit @heap, edit @positions, hole, Entry { amount, owner })
  } else if at != unset {
    @positions[owner] = unset
    last = @heap.pop() else panic("an amount that's set is in the heap")
    if at < @heap.size { fill(edit @heap, edit @positions, at, last) }
  }
}

// Puts an entry in place of the one at a position, and then as far up or down as it belongs.
fn fill(edit heap: [Entry], edit positions: [Int], from: Size, entry: Entry) {
  proved require from < heap.size and is_ordered(heap)
  proved require is_indexed(heap, positions, from, entry.owner)
  claim is_ordered(heap) and is_indexed(heap, positions, hole: none, moving: none)
  claim amount_of(heap, positions, entry.owner) == entry.amount
  claim every other: Int {
    other == entry.owner
      or amount_of(heap, positions, other) == amount_of(old heap, old positions, other)
  }

  var hole = from
  while hole > 0 and entry.amount > heap[(hole - 1) / 2].amount {
    place(edit heap, edit positions, hole, heap[(hole - 1) / 2])
    hole = (hole - 1) / 2
  }

  while 2 * hole + 1 < heap.size {
    invariant hole < heap.size
      and is_ordered(heap)
      and is_indexed(heap, positions, hole, entry.owner)
    invariant hole == 0 or entry.amount <= heap[(hole - 1) / 2].amount

    var child = 2 * hole + 1
    if child + 1 < heap.size and heap[child + 1].amount > heap[child].amount { child += 1 }
    if heap[child].amount <= entry.amount { break }
    place(edit heap, edit positions, hole, heap[child])
    hole = child
  }

  place(edit heap, edit positions, hole, entry)
}

fn place(edit heap: [Entry], edit positions: [Int], position: Size, entry: Entry) {
  heap[position] = entry
  positions[entry.owner] = position
}

// Claims are written in terms of these definitions, which are never compiled.

pub spec fn Ranking.of(self, owner: Int) -> Int { amount_of(@heap, @positions, owner) }

spec fn amount_of(heap: [Entry], positions: [Int], owner: Int) -> Int {
  at = positions.get(owner) else return 0
  heap.get(at)?.amount else 0
}

spec fn is_ordered(heap: [Entry]) -> Bool {
  every at in 1..heap.size { heap[at].amount <= heap[(at - 1) / 2].amount }
}

// The entries and the positions lead to each other, apart from any hole in the heap and the owner
// whose entry is on its way there.
spec fn is_indexed(heap: [Entry], positions: [Int], hole: Int?, moving: Int?) -> Bool {
  (every at, entry in heap {
    at == hole or (entry.owner != moving and positions.get(entry.owner) == at)
  })
    and every owner, at in positions {
      owner == moving or at == unset or (at != hole and heap.get(at)?.owner == owner)
    }
}

proof fn first_is_highest(heap: [Entry]) {
  require is_ordered(heap)
  claim every entry in heap { entry.amount <= heap[0].amount }

  if heap.size > 1 { first_is_highest(heap[..heap.size - 1]) }
}
