// The tasks that can pay for the processor, in the order that they'll get it.
import ./queues { Queues }

const only_queue = 0

pub type Line { queues: Queues }
  claim @queues.queue_count() == 1

pub fn Line.new() -> Line {
  var queues = Queues.new()
  queues.add_queue()
  Line { queues }
}

// Tasks are numbered from 0, in the order that they were added. A new one isn't in line.
pub fn Line.add_task(edit self) { @queues.add_item() }

pub fn Line.first(self) -> Size? { @queues.first(only_queue) }

pub fn Line.has(self, task: Size) -> Bool { @queues.is_queued(task) }

pub fn Line.push(edit self, task: Size) { @queues.push(only_queue, task) }

pub fn Line.remove(edit self, task: Size) { @queues.remove(only_queue, task) }

// This is `has` for claims, where the task may be any number.
pub spec fn Line.holds(self, task: Int) -> Bool { @queues.is_in(only_queue, task) }
