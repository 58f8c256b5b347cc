// One alarm for each numbered owner, which can be moved or cleared in logarithmic time. It's a
// binary heap that knows where each owner's entry is. A Heap would have to keep outdated entries
// until they fell due.
import ./units { Millis }

const unset = -1

type Alarm { due: Millis, owner: Size }

pub type Alarms { heap: List<Alarm> = [], positions: List<Int> = [] }

// Ties go to the lower owner, so that the order doesn't depend on the heap's history.
//
// Unlike `or` and `and`, `|` and `&` work out both sides, so this needs no branch. With many
// different rates, it's hard to predict which of two alarms in the heap comes first.
fn Alarm.is_before(self, other: Alarm) -> Bool {
  (@due < other.due) | ((@due == other.due) & (@owner < other.owner))
}

pub fn Alarms.new() -> Alarms { Alarms {} }

// Owners are numbered from 0, in the order that they were added.
pub fn Alarms.add_owner(edit self) { @positions.push(unset) }

pub fn Alarms.earliest(self) -> Millis? { @heap.first()?.due }

// Sets an owner's alarm, in place of any that it had.
pub fn Alarms.set(edit self, owner: Size, due: Millis) {
  @clear(owner)
  @heap.push(Alarm { due, owner })
  @rise(@heap.size - 1, Alarm { due, owner })
}

pub fn Alarms.clear(edit self, owner: Size) {
  var hole = @positions[owner]
  if hole == unset { return }
  @positions[owner] = unset
  last = @heap.pop() else panic("an alarm that's set is in the heap")
  if hole == @heap.size { return }

  // The last entry nearly always belongs near the bottom. So it takes fewer comparisons to move the
  // hole all the way down, and let that entry rise from there.
  while 2 * hole + 1 < @heap.size {
    var child = 2 * hole + 1
    if child + 1 < @heap.size { child += Int(@heap[child + 1].is_before(@heap[child])) }
    @place(hole, @heap[child])
    hole = child
  }

  @rise(hole, last)
}

// Clears the earliest alarm and returns its owner, if it's due by now.
pub fn Alarms.take_due(edit self, now: Millis) -> Size? {
  Alarm { due, owner } = try @heap.first()
  if due > now { return none }
  @clear(owner)
  owner
}

fn Alarms.rise(edit self, from: Size, alarm: Alarm) {
  var hole = from
  while hole > 0 and alarm.is_before(@heap[(hole - 1) / 2]) {
    @place(hole, @heap[(hole - 1) / 2])
    hole = (hole - 1) / 2
  }

  @place(hole, alarm)
}

fn Alarms.place(edit self, position: Size, alarm: Alarm) {
  @heap[position] = alarm
  @positions[alarm.owner] = position
}
