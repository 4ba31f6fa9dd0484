// The values that pass between a task and the kernel.

pub module

import bytes { Bytes }
import ./core/table { Slot }

// Once its task has exited, an id refers to nothing, even if the slot is used again.
pub type TaskId { internal slot: Slot, internal serial: Int }
pub TaskId is Equal
pub TaskId is Bytes

pub type QueueId { internal slot: Slot }
pub QueueId is Equal
pub QueueId is Bytes

pub type TimerId { internal slot: Slot, internal serial: Int }
pub TimerId is Equal
pub TimerId is Bytes

// An open device. It only works until the power fails.
pub type Handle { internal device: Int, internal boot: Int }
pub Handle is Equal
pub Handle is Bytes

pub type RequestId { internal slot: Slot, internal ticket: Int, internal boot: Int }
pub RequestId is Equal

// A task's call to a device, for the host to carry out.
pub data Request<Message: Owned> { id: RequestId, device: Int, message: Message }

pub type DeviceError =
  // The power failed during the call. The device may or may not have acted on it.
  | reset
  // The handle is from before an outage, so the device wasn't called. Open it again.
  | stale_handle
  // The host said that the call failed.
  | failed
  // The call's limit expired before the host took it, so the device wasn't called.
  | not_made
  // The call's limit expired after the host took it. The device may or may not have acted on it.
  | timed_out

// Why a task is running. Each step is given one event.
pub type Event<Message: Owned> =
  | started
  | resumed
  | sent
  | message(Message)
  // Holds the timer's message, and how many times it has expired since it last fired. That's always
  // 1 for a one-shot timer.
  | timer(Message, Int)
  | reply(Message)
  | device_error(DeviceError)

// What a task does next. Each step ends with one of these.
pub type Next<Message: Owned> =
  // Lets the other tasks run, and wakes with `:resumed`.
  | again
  // Waits until the queue has room, and wakes with `:sent`.
  | send(QueueId, Message)
  // Waits for the queue's oldest message, and wakes with `:message`, or with `:timer` if one of the
  // task's timers expires first.
  | receive(QueueId)
  // Waits for one of the task's timers, and wakes with `:timer`.
  | sleep
  // Waits for a device, and wakes with `:reply` or `:device_error`.
  | call(Handle, Message)
  // The same, but wakes with `:not_made` or `:timed_out` if there's no answer within the limit.
  | timed_call(Handle, Message, Duration)
  // A timed call that no outage can repeat, since it's held until a snapshot has it.
  | call_once(Handle, Message, Duration)
  // Ends the task, and cancels its timers.
  | exit
