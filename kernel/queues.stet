// First-in, first-out queues of numbered items. An item is in one queue at most, and can leave from
// anywhere in it. Every call takes constant time, and only adding a queue or an item allocates.

const nothing: u32 = 0xffff_ffff

// Each queue is a ring, so its first item's `previous` is its last.
type Links { previous: u32, next: u32 }

const unlinked = Links { previous: nothing, next: nothing }

// An item gets a later ticket than any other each time that it goes to the back of a queue.
spec data Ticket { number: Int = 0 }

pub type Queues {
  firsts: List<u32> = [],
  links: List<Links> = [],
  pub readonly homes: ProofOnly<List<Size?>> = proof_only([]),  // The queue that each item is in.
  tickets: ProofOnly<List<Ticket>> = proof_only([]),
  next_ticket: ProofOnly<Ticket> = proof_only(Ticket {}),
}
  claim @homes.size == @links.size <= nothing and @tickets.size == @links.size
  claim every queue, first in @firsts { first == nothing or @is_in(queue, first) }
  claim every item, links in @links {
    if @homes[item] is some(queue) {
      queue < @firsts.size
        and @is_in(queue, links.next)
        and @is_in(queue, links.previous)
        and @links[links.next].previous == item
        and @links[links.previous].next == item
    } else {
      links == unlinked
    }
  }
  // A queue's items are all in one ring, in the order of their tickets. So it has a first item for
  // as long as it has any.
  claim every item, home in @homes {
    if home is some(queue) {
      @head(queue) is some(first) and @ticket(first) <= @ticket(item) < @next_ticket.number
    }
  }
  claim every item, home in @homes {
    every other, other_home in @homes {
      if home is not none and other_home == home and other != item {
        @ticket(item) != @ticket(other)
          and if @ticket(item) < @ticket(other) {
            @ticket(item) < @ticket(@links[item].next) <= @ticket(other)
          }
      }
    }
  }

pub fn Queues.new() -> Queues { Queues {} }

// Queues and items are each numbered from 0, in the order that they were added.
pub fn Queues.add_queue(edit self) { @firsts.push(nothing) }

pub fn Queues.add_item(edit self) {
  require @links.size < nothing

  @links.push(unlinked)
  @homes = proof_only(@homes + [none])
  @tickets = proof_only(@tickets + [Ticket {}])
}

pub fn Queues.first(self, queue: Size) -> Size? {
  if @firsts[queue] == nothing { none } else { @firsts[queue] }
}

pub fn Queues.is_queued(self, item: Size) -> Bool { @links[item].next != nothing }

// Whether an item is the only one in its queue.
pub fn Queues.is_alone(self, item: Size) -> Bool { @links[item].next == item }

pub fn Queues.push(edit self, queue: Size, item: Size) {
  require not @is_queued(item)
  claim @homes == (old @homes).with_item_at(item, queue)
  claim @head(queue) == ((old self).head(queue) else item) and @changed_only(old self, queue)

  first = @firsts[queue]
  @homes = proof_only(@homes.with_item_at(item, queue))
  @tickets = proof_only(@tickets.with_item_at(item, @next_ticket))
  @next_ticket = proof_only(Ticket { number: @next_ticket.number + 1 })
  if first == nothing {
    @firsts[queue] = u32(item)
    @links[item] = Links { previous: u32(item), next: u32(item) }
    return
  }

  last = @links[first].previous
  @links[item] = Links { previous: last, next: first }
  @links[last].next = u32(item)
  @links[first].previous = u32(item)
}

// Takes an item out of the queue that it's in.
pub fn Queues.remove(edit self, queue: Size, item: Size) {
  require @is_queued(item)
  proved require if @homes.get(item) is some(some(home)) { home == queue }
  claim @homes == (old @homes).with_item_at(item, none) and @changed_only(old self, queue)
  claim if (old self).head(queue) != item { @head(queue) == (old self).head(queue) }

  Links { previous, next } = @links[item]
  @homes = proof_only(@homes.with_item_at(item, none))
  @links[previous].next = next
  @links[next].previous = previous
  @links[item] = unlinked
  if @firsts[queue] == item {
    @firsts[queue] = if next == item { nothing } else { next }
  }
}

// Moves a queue's first item to its back.
pub fn Queues.rotate(edit self, queue: Size) {
  claim @head(queue) is not none and @changed_only(old self, queue)

  first = @firsts[queue]
  @firsts[queue] = @links[first].next
  @tickets = proof_only(@tickets.with_item_at(first, @next_ticket))
  @next_ticket = proof_only(Ticket { number: @next_ticket.number + 1 })
}

// Claims are written in terms of these definitions, which are never compiled.

pub spec fn Queues.queue_count(self) -> Int { @firsts.size }

spec fn Queues.ticket(self, item: Int) -> Int { @tickets.get(item)?.number else 0 }

pub spec fn Queues.is_in(self, queue: Int, item: Int) -> Bool {
  0 <= item < @homes.size and @homes[item] == queue
}

// A queue's first item, or none if it's empty or there's no such queue.
pub spec fn Queues.head(self, queue: Int) -> Int? {
  if 0 <= queue < @firsts.size and @firsts[queue] != nothing { @firsts[queue] } else { none }
}

// Every queue but this one starts with the item that it did.
pub spec fn Queues.changed_only(self, before: Queues, queue: Int) -> Bool {
  @firsts.size == before.firsts.size
    and every other, first in before.firsts { other == queue or @firsts[other] == first }
}
