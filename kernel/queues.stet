// First-in, first-out queues of numbered items. An item is in one queue at most, and can leave from
// anywhere in it. Every call takes constant time, and only adding a queue or an item allocates.

const nothing: u32 = 0xffff_ffff

// Each queue is a ring, so its first item's `previous` is its last.
type Links { previous: u32, next: u32 }

const unlinked = Links { previous: nothing, next: nothing }

pub type Queues { firsts: List<u32> = [], links: List<Links> = [] }

pub fn Queues.new() -> Queues { Queues {} }

// Queues and items are each numbered from 0, in the order that they were added.
pub fn Queues.add_queue(edit self) { @firsts.push(nothing) }

pub fn Queues.add_item(edit self) {
  require @links.size < nothing

  @links.push(unlinked)
}

pub fn Queues.first(self, queue: Size) -> Size? {
  if @firsts[queue] == nothing { none } else { @firsts[queue] }
}

pub fn Queues.is_queued(self, item: Size) -> Bool { @links[item].next != nothing }

// Whether an item is the only one in its queue.
pub fn Queues.is_alone(self, item: Size) -> Bool { @links[item].next == item }

pub fn Queues.push(edit self, queue: Size, item: Size) {
  require not @is_queued(item)
  claim every own: Int, marks: [Bool] {
    if (old self).keeps_apart(own, marks) and marks[item] == (queue == own) {
      @keeps_apart(own, marks)
    }
  }

  first = @firsts[queue]
  if first == nothing {
    @firsts[queue] = u32(item)
    @links[item] = Links { previous: u32(item), next: u32(item) }
    return
  }

  last = @links[first].previous
  @links[item] = Links { previous: last, next: first }
  @links[last].next = u32(item)
  @links[first].previous = u32(item)
}

// Takes an item out of the queue that it's in.
pub fn Queues.remove(edit self, queue: Size, item: Size) {
  require @is_queued(item)
  claim every own: Int, marks: [Bool] {
    if (old self).keeps_apart(own, marks) { @keeps_apart(own, marks) }
  }

  Links { previous, next } = @links[item]
  @links[previous].next = next
  @links[next].previous = previous
  @links[item] = unlinked
  if @firsts[queue] == item {
    @firsts[queue] = if next == item { nothing } else { next }
  }
}

// Moves a queue's first item to its back.
pub fn Queues.rotate(edit self, queue: Size) { @firsts[queue] = @links[@firsts[queue]].next }

// Claims are written in terms of these definitions, which are never compiled.

pub spec fn Queues.is_first(self, queue: Int, item: Int) -> Bool {
  item != nothing and @firsts.get(queue) is some(first) and first == item
}

// One queue holds only the items that are marked, and no other queue holds any of them.
pub spec fn Queues.keeps_apart(self, queue: Int, marks: [Bool]) -> Bool {
  marks.size == @links.size <= nothing
    and every other, first in @firsts { leads_to(first, marks, other == queue) }
    and every item, links in @links {
      leads_to(links.previous, marks, marks[item]) and leads_to(links.next, marks, marks[item])
    }
}

spec fn leads_to(link: Int, marks: [Bool], mark: Bool) -> Bool {
  link == nothing or marks.get(link) == mark
}
