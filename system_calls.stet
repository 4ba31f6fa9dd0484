// The calls that a task can make during a step. None of them changes the snapshot that's being
// saved.

pub module

import ./calls { Handle, QueueId, TimerId }
import ./core/scheduler { Scheduler }
import ./core/table { Slot }

// What a task can ask of the kernel during a step, without waiting. It can't be copied, since
// putting a copy back would take the queues and timers back to another instant than the tasks'
// memories.
pub unique type System<Message: Owned + Copy> {
  internal scheduler: Scheduler<Message>,
  internal task: Slot = 0,
}

// What every method keeps to, and so any step that only calls methods.
internal spec fn System.is_used_properly_since(self, before: System<Message>) -> Bool {
  @scheduler.boot == before.scheduler.boot
    and @scheduler.has_same_snapshot(before.scheduler)
    and identical(@scheduler.requests, before.scheduler.requests)
    and @scheduler.follows(before.scheduler)
}

// The time that was given to `Kernel.run`.
pub fn System.now(self) -> Moment { @scheduler.totals.time.wall }

// Starts a timer that fires once. It wakes this task from a `:sleep` or a `:receive`, and waits for
// the next of those if the task is busy.
pub fn System.after(edit self, delay: Duration, take message: Message) -> ignorable TimerId
    uses Clock {
  claim @is_used_properly_since(old self)

  @scheduler.start_timer(@task, delay, none, message)
}

// Starts a timer that fires at the end of each period. If several go by before the task takes it,
// as in an outage, it fires once and says how many.
pub fn System.repeat(edit self, period: Duration, take message: Message) -> ignorable TimerId
    uses Clock {
  require period > 0s
  claim @is_used_properly_since(old self)

  @scheduler.start_timer(@task, period, period, message)
}

// Stops a timer. Returns false if it was already over.
pub fn System.cancel(edit self, timer: TimerId) -> ignorable Bool uses Clock {
  claim @is_used_properly_since(old self)

  @scheduler.cancel_timer(timer)
}

// Sends a message if the queue has room, and returns whether it did.
pub fn System.try_send(edit self, queue: QueueId, take message: Message) -> Bool uses Clock {
  claim @is_used_properly_since(old self)

  @scheduler.try_send(queue, message)
}

// Opens a device. Its number means whatever you and the host agree on.
pub fn System.open(self, device: Int) -> Handle { @scheduler.open(device) }
