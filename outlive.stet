// A kernel for small tasks that outlive the power.
//
// A task is a value of your own type, Memory, and one function of yours takes it a step forward.

pub module

import ./core/calls
import ./core/scheduler { Scheduler }
import ./core/table { Slot, Table }

pub type TaskId = calls.TaskId
pub type QueueId = calls.QueueId
pub type TimerId = calls.TimerId
pub type Handle = calls.Handle
pub type RequestId = calls.RequestId
pub type Request<Message: Owned> = calls.Request<Message>
pub type DeviceError = calls.DeviceError
pub type Event<Message: Owned> = calls.Event<Message>
pub type Next<Message: Owned> = calls.Next<Message>

// What a task can ask of the kernel during a step, without waiting.
pub type System<Message: Owned + Copy> { scheduler: Scheduler<Message>, task: Slot = 0 }

// The time that was given to `Kernel.run`.
pub fn System.now(self) -> Moment { @scheduler.totals.time.wall }

// Starts a timer that fires once. It wakes this task from a `:sleep` or a `:receive`, and waits for
// the next of those if the task is busy.
pub fn System.after(edit self, delay: Duration, take message: Message) -> ignorable TimerId
    uses Clock {
  @scheduler.start_timer(@task, delay, none, message)
}

// Starts a timer that fires at the end of each period. If several go by before the task takes it,
// as in an outage, it fires once and says how many.
pub fn System.repeat(edit self, period: Duration, take message: Message) -> ignorable TimerId
    uses Clock {
  require period > 0s

  @scheduler.start_timer(@task, period, period, message)
}

// Stops a timer. Returns false if it was already over.
pub fn System.cancel(edit self, timer: TimerId) -> ignorable Bool uses Clock {
  @scheduler.cancel_timer(timer)
}

// Sends a message if the queue has room, and returns whether it did.
pub fn System.try_send(edit self, queue: QueueId, take message: Message) -> Bool uses Clock {
  @scheduler.try_send(queue, message)
}

// Opens a device. Its number means whatever you and the host agree on.
pub fn System.open(self, device: Int) -> Handle { @scheduler.open(device) }

pub type Kernel<Memory: Owned + Copy, Message: Owned + Copy> {
  memories: Table<Memory>,
  system: System<Message>,
}

pub fn Kernel.new(now: Moment) -> Kernel<Memory, Message> {
  Kernel { memories: Table.new(), system: System { scheduler: Scheduler.new(1, now) } }
}

// Adds a task, whose first event is `:started`.
pub fn Kernel.spawn(edit self, take memory: Memory) -> TaskId uses Clock {
  @system.scheduler.spawn(@memories.add(memory))
}

// Returns a task's memory, or none if it has exited.
pub fn Kernel.memory(self, task: TaskId) -> read Memory? {
  @memories.at(try @system.scheduler.memory_of(task))
}

// Adds a queue that holds up to `capacity` messages. With 0, a sender waits for a receiver.
pub fn Kernel.add_queue(edit self, name: Str, capacity: Size) -> QueueId uses Clock {
  require @find_queue(name) is none

  @system.scheduler.add_queue(name, capacity)
}

pub fn Kernel.find_queue(self, name: Str) -> QueueId? { @system.scheduler.find_queue(name) }

// The number of messages in a queue.
pub fn Kernel.queue_size(self, queue: QueueId) -> Int { @system.scheduler.queue_size(queue) }

// Sends a message from outside if the queue has room, and returns whether it did.
pub fn Kernel.try_send(edit self, queue: QueueId, take message: Message) -> Bool uses Clock {
  @system.try_send(queue, message)
}

// Returns the oldest call to a device that the host hasn't been given yet. Its task waits until the
// host calls `reply` or `fail_request`.
pub fn Kernel.next_request(edit self) -> Request<Message>? { @system.scheduler.next_request() }

// Wakes a task with its device's reply. Returns false, and does nothing, if the request has been
// answered already or is from before an outage.
pub fn Kernel.reply(edit self, request: RequestId, take message: Message) -> ignorable Bool
    uses Clock {
  @system.scheduler.end_call(request, :reply(message))
}

// The same as `reply`, but wakes the task with `:device_error(:failed)`.
pub fn Kernel.fail_request(edit self, request: RequestId) -> ignorable Bool uses Clock {
  @system.scheduler.end_call(request, :device_error(:failed))
}

// How long the host can wait before it has to call `run`, or none if it need never.
pub fn Kernel.idle_time(self) -> Duration? { @system.scheduler.idle_time() }

// Says that the wall clock has been corrected to `now`, so that the jump isn't taken for time that
// has passed.
pub fn Kernel.clock_was_set(edit self, now: Moment) { @system.scheduler.set_wall_clock(now) }

// Fires the timers that have expired by `now`, and then runs the ready tasks in turn, until none is
// ready or they've taken `max_steps` steps.
pub fn Kernel.run(
  edit self,
  now: Moment,
  step: fn(edit Memory, take Event<Message>, edit System<Message>) -> Next<Message>,
  max_steps: Size = 1000,
) uses Clock {
  @system.scheduler.advance(now)
  for _ in 0..max_steps {
    turn = @system.scheduler.begin_turn() else return
    @system.task = turn.slot
    next = step(edit @memories.change(turn.memory), take turn.event, edit @system)
    if next is :exit { _ = @memories.remove(turn.memory) }
    @system.scheduler.end_turn(turn.slot, next)
  }
}
