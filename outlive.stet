// A kernel for small tasks that outlive the power.
//
// A task is a value of your own type, Memory, and one function of yours takes it a step forward.

pub module

import ./core/calls
import ./core/scheduler { Scheduler }
import ./core/table { Table }

pub type TaskId = calls.TaskId
pub type QueueId = calls.QueueId
pub type Event<Message: Owned> = calls.Event<Message>
pub type Next<Message: Owned> = calls.Next<Message>

// What a task can ask of the kernel during a step, without waiting.
pub type System<Message: Owned + Copy> { scheduler: Scheduler<Message> }

// Sends a message if the queue has room, and returns whether it did.
pub fn System.try_send(edit self, queue: QueueId, take message: Message) -> Bool uses Clock {
  @scheduler.try_send(queue, message)
}

pub type Kernel<Memory: Owned + Copy, Message: Owned + Copy> {
  memories: Table<Memory>,
  system: System<Message>,
}

pub fn Kernel.new() -> Kernel<Memory, Message> {
  Kernel { memories: Table.new(), system: System { scheduler: Scheduler.new() } }
}

// Adds a task, whose first event is `:started`.
pub fn Kernel.spawn(edit self, take memory: Memory) -> TaskId uses Clock {
  @system.scheduler.spawn(@memories.add(memory))
}

// Returns a task's memory, or none if it has exited.
pub fn Kernel.memory(self, task: TaskId) -> read Memory? {
  @memories.at(try @system.scheduler.memory_of(task))
}

// Adds a queue that holds up to `capacity` messages. With 0, a sender waits for a receiver.
pub fn Kernel.add_queue(edit self, name: Str, capacity: Size) -> QueueId uses Clock {
  require @find_queue(name) is none

  @system.scheduler.add_queue(name, capacity)
}

pub fn Kernel.find_queue(self, name: Str) -> QueueId? { @system.scheduler.find_queue(name) }

// The number of messages in a queue.
pub fn Kernel.queue_size(self, queue: QueueId) -> Int { @system.scheduler.queue_size(queue) }

// Sends a message from outside if the queue has room, and returns whether it did.
pub fn Kernel.try_send(edit self, queue: QueueId, take message: Message) -> Bool uses Clock {
  @system.try_send(queue, message)
}

// Runs the ready tasks in turn, until none is ready or they've taken `max_steps` steps.
pub fn Kernel.run(
  edit self,
  step: fn(edit Memory, take Event<Message>, edit System<Message>) -> Next<Message>,
  max_steps: Size = 1000,
) uses Clock {
  for _ in 0..max_steps {
    turn = @system.scheduler.begin_turn() else return
    next = step(edit @memories.change(turn.memory), take turn.event, edit @system)
    if next is :exit { _ = @memories.remove(turn.memory) }
    @system.scheduler.end_turn(turn.slot, next)
  }
}
