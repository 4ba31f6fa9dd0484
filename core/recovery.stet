// What the kernel reports when it carries on after an outage.
//
// Nothing can be written once the power has gone, so the outage is taken to start at the last
// heartbeat.

import ../calls { TaskId, TimerId }
import ./batch { Summary }
import ./pauses { Pauses }
import ./root { Heartbeat }
import ./scheduler { Scheduler }
import ./table { Slot }
import ./timers { expiries }

// What was done between the snapshot and the last heartbeat. A little more may have been lost.
pub data LostWork { time: Duration, steps: Int, messages: Int }

pub data OverdueTimer<Message: Owned> {
  id: TimerId,
  task: TaskId,
  message: Message,
  late_by: Duration,
  // How many times it has expired since it last fired, which is 1 for a one-shot timer.
  times: Int,
}

// A once-only call that an outage cut short. The device may or may not have acted on it.
pub data CallInDoubt<Message: Owned> {
  task: TaskId,
  device: Int,
  message: Message,
  // What the wall clock said in the step that made it.
  made_at: Moment,
}

pub data Recovery<Message: Owned> {
  // The number of the snapshot that was restored.
  snapshot: Int,
  // It's none if the wall clock has gone back, and then timers act as if no time had passed, until
  // `clock_was_set` counts it. It's none for good if the clock read before 2020 when the power
  // failed.
  outage: Duration?,
  lost: LostWork,
  // The longest pauses between the previous boot and the outage.
  pauses: Pauses,
  // The timers that expired during the outage, earliest deadline first. Each is about to fire. If
  // `clock_was_set` counted the outage, they're those that it made overdue, as of that call.
  expired_in_outage: List<OverdueTimer<Message>> = [],
  // The other timers that are about to fire. They may have fired already, in the work that was
  // lost.
  expired_before_outage: List<OverdueTimer<Message>> = [],
  // The tasks that are about to wake with `:device_error(:reset)`, in the order they'll run.
  reset_tasks: List<TaskId> = [],
  // The once-only calls of those tasks, in the same order.
  calls_in_doubt: List<CallInDoubt<Message>> = [],
}

pub fn assess<Message: Owned + Copy>(
  restored: Scheduler<Message>,
  summary: Summary,
  heartbeat: Heartbeat,
  outage: Duration?,
) -> Recovery<Message> {
  (saved, last_seen, now) = (summary.totals, heartbeat.totals, restored.totals.time)
  var recovery = Recovery<Message> {
    snapshot: summary.number,
    outage,
    lost: LostWork {
      time: last_seen.running_time - saved.running_time,
      steps: last_seen.steps - saved.steps,
      messages: last_seen.messages - saved.messages,
    },
    pauses: heartbeat.pauses,
    reset_tasks: restored.reset_tasks(),
  }

  recovery.calls_in_doubt = recovery.reset_tasks.filter_map(task => call_in_doubt(restored, task))
  for slot in restored.timers.expired_by(now.age) {
    timer = restored.timers.table.at(slot)
    overdue = overdue_timer(restored, slot)
    if overdue.times > expiries(timer.deadline, timer.period, last_seen.time.age) {
      recovery.expired_in_outage.push(overdue)
    } else {
      recovery.expired_before_outage.push(overdue)
    }
  }

  recovery
}

// Lists the timers that are only overdue because those whose serials are up to `last_serial` have
// just been brought forward by `length`.
pub fn made_overdue<Message: Owned + Copy>(
  scheduler: Scheduler<Message>,
  last_serial: Int,
  length: Duration,
) -> List<OverdueTimer<Message>> {
  expired = scheduler.timers.expired_by(scheduler.totals.time.age)
  var timers = expired.map(slot => overdue_timer(scheduler, slot))
  timers.retain(timer => timer.id.serial <= last_serial and timer.late_by < length)
  timers
}

fn overdue_timer<Message: Owned + Copy>(
  scheduler: Scheduler<Message>,
  slot: Slot,
) -> OverdueTimer<Message> {
  timer = scheduler.timers.table.at(slot)
  now = scheduler.totals.time.age
  OverdueTimer {
    id: TimerId { slot, serial: timer.serial },
    task: scheduler.task_id(timer.owner),
    message: timer.message,
    late_by: now - timer.deadline,
    times: expiries(timer.deadline, timer.period, now),
  }
}

fn call_in_doubt<Message: Owned + Copy>(
  restored: Scheduler<Message>,
  task: TaskId,
) -> CallInDoubt<Message>? {
  :in_doubt(call) = restored.tasks.at(task.slot).state else return none
  CallInDoubt { task, device: call.device, message: call.message, made_at: call.made_at }
}
